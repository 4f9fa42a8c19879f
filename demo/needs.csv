need,count,until,cpu,ram_gb,weight_kg,keyboard
analysts,1,2027-12-31,,16,,
design,2,,i7,32,,
