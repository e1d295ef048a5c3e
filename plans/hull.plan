# Hull, where a TV channel begins at 614 MHz.
clearance spacing 300 kHz
clearance pair 100 kHz
clearance triple 50 kHz

mic lead   606.000 MHz band
mic guitar 607.000 MHz band
mic bass   608.000 MHz band
mic keys   613.900 MHz band

tuning band 606 MHz to 614 MHz step 25 kHz
locked lead
blocked tv39 614 MHz to 622 MHz
