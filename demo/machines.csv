serial,ownership,status,damage,value,cpu,ram_gb,weight_kg,keyboard
S1,leased,in_use,,,i5,8,1.5,us
S2,leased,spare,scratches,,i5,16,1.5,us
S3,leased,spare,dent,,i5,8,1.5,us
D1,leased,spare,,,i7,32,1.8,us
D2,leased,spare,dent;screen,,i7,32,1.8,us
D3,leased,broken,liquid,,i7,32,1.8,us
OLD1,owned,spare,scratches,90,i7,8,2.1,us
OLD2,owned,spare,,60,i5,8,1.9,uk
