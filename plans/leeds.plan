# Every pair is clear, but three together land on a fourth.
clearance spacing 300 kHz
clearance pair 100 kHz
clearance triple 50 kHz

mic lead   606.000 MHz
mic guitar 607.000 MHz
mic bass   609.000 MHz
mic keys   610.025 MHz
