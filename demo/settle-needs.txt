Packing list
Machine  Lease  Closes  As          Damage
S3       Sales  S3      original    dent
OLD1     Sales  S4      substitute  scratches

Kept for needs
Need      Machine  Buy on      Residual
analysts  S2       2027-10-01    260.00
design    D1
design    D2

Settlement on 2027-01-15
Lease   Line       Outcome         Rent  Residual  Damage   Fees   Due now
Sales   S1         still rented    0.00      0.00    0.00   0.00      0.00
Sales   S2         still rented    0.00      0.00    0.00   0.00      0.00
Sales   S3         returned      175.50      0.00   45.00  25.00    245.50
Sales   S4 (lost)  returned      175.50      0.00    0.00  60.00    235.50
Design  D1         still rented    0.00      0.00    0.00   0.00      0.00
Design  D2         still rented    0.00      0.00    0.00   0.00      0.00
Design  D3         bought out    939.60    540.00    0.00  50.00  1,529.60
Design  D4 (lost)  bought out    939.60    540.00    0.00  50.00  1,529.60

Leases
Lease   Returned  Bought out  Still rented   Due now  Monthly rent
Sales          2           0             2    481.00         65.00
Design         0           2             2  3,059.20        116.00

Due now: 3,540.20
To buy at lease ends: 260.00
Monthly rent: 181.00 (was 362.00)
Working machines left: 5
