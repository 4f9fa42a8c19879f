Lease   Line       Outcome       Machine                                     Return       Buy  Keep renting
Sales   S2         still rented  S2                                          200.50    573.25        292.50
Sales   S3         still rented  S3                                          245.50    573.25        337.50
Sales   S4 (lost)  returned      OLD1                                        325.50    573.25        552.50
Sales   S1         still rented  S1 (it's in use)                                 -    573.25        292.50
Design  D1         returned      D1                                          651.40  1,529.60      1,044.00
Design  D2         returned      D2                                          916.40  1,529.60      1,309.00
Design  D3         bought out    D3 (the lessor refuses its damage: liquid)       -  1,529.60      1,584.00
Design  D4 (lost)  bought out    no substitute is left                            -  1,529.60      1,584.00
