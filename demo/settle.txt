Packing list
Machine  Lease   Closes  As          Damage
OLD1     Sales   S4      substitute  scratches
D1       Design  D1      original
D2       Design  D2      original    dent, screen

Settlement on 2027-01-15
Lease   Line       Outcome         Rent  Residual  Damage   Fees   Due now
Sales   S1         still rented    0.00      0.00    0.00   0.00      0.00
Sales   S2         still rented    0.00      0.00    0.00   0.00      0.00
Sales   S3         still rented    0.00      0.00    0.00   0.00      0.00
Sales   S4 (lost)  returned      175.50      0.00    0.00  60.00    235.50
Design  D1         returned      626.40      0.00    0.00  25.00    651.40
Design  D2         returned      626.40      0.00  265.00  25.00    916.40
Design  D3         bought out    939.60    540.00    0.00  50.00  1,529.60
Design  D4 (lost)  bought out    939.60    540.00    0.00  50.00  1,529.60

Leases
Lease   Returned  Bought out  Still rented   Due now  Monthly rent
Sales          1           0             3    235.50         97.50
Design         2           2             0  4,627.00          0.00

Due now: 4,862.50
Monthly rent: 97.50 (was 362.00)
Working machines left: 4
