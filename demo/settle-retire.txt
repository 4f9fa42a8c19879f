Packing list
Machine  Lease   Closes  As          Damage
S2       Sales   S2      original    scratches
S3       Sales   S3      original    dent
OLD1     Sales   S4      substitute  scratches
D1       Design  D1      original
D2       Design  D2      original    dent, screen

Settlement on 2027-01-15
Lease   Line       Outcome       Rent  Residual  Damage   Fees   Due now
Sales   S1         bought out  263.25    260.00    0.00  50.00    573.25
Sales   S2         returned    175.50      0.00    0.00  25.00    200.50
Sales   S3         returned    175.50      0.00   45.00  25.00    245.50
Sales   S4 (lost)  returned    175.50      0.00    0.00  60.00    235.50
Design  D1         returned    626.40      0.00    0.00  25.00    651.40
Design  D2         returned    626.40      0.00  265.00  25.00    916.40
Design  D3         bought out  939.60    540.00    0.00  50.00  1,529.60
Design  D4 (lost)  bought out  939.60    540.00    0.00  50.00  1,529.60

Leases
Lease   Returned  Bought out  Still rented   Due now  Monthly rent
Sales          3           1             0  1,254.75          0.00
Design         2           2             0  4,627.00          0.00

Due now: 5,881.75
Monthly rent: 0.00 (was 362.00)
Working machines left: 2
