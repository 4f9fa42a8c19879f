lease,serial,rent,ends,residual,cpu,ram_gb,weight_kg,keyboard
Sales,S1,32.50,2027-10-01,260,i5,8,,us
Sales,S2,32.50,2027-10-01,260,i5,8,,us
Sales,S3,32.50,2027-10-01,260,i5,8,,us
Sales,S4,32.50,2027-10-01,260,i5,8,,us
Design,D1,58.00,2028-07-01,540,i7,32,1.8,us
Design,D2,58.00,2028-07-01,540,i7,32,1.8,us
Design,D3,58.00,2028-07-01,540,i7,32,1.8,us
Design,D4,58.00,2028-07-01,540,i7,32,1.8,us
