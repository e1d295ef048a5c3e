# The old check's 100 kHz bins hide a direct hit.
clearance spacing 300 kHz
clearance pair 100 kHz
clearance triple 50 kHz

mic lead   606.000 MHz
mic guitar 607.040 MHz
mic bass   608.080 MHz
mic host   612.500 MHz
