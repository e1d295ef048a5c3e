# The two acts share channels, and the spare is only switched on if the lead's pack fails.
clearance spacing 300 kHz
clearance pair 100 kHz
clearance triple 50 kHz

mic host   612.500 MHz
mic singer 606.000 MHz support
mic lead   606.000 MHz headliner
mic spare  606.000 MHz headliner
mic guitar 607.400 MHz headliner

never-together support headliner
never-together lead spare
