Machine  May stand in                                 Cost
OLD1     yes                                        325.50
S2       yes, if its own line is bought out         516.25
S3       yes, if its own line is bought out         516.25
D1       yes, if its own line is bought out         721.10
D2       yes, if its own line is bought out         721.10
S1       no, it's in use                                 -
D3       no, the lessor refuses its damage: liquid       -
OLD2     no, its keyboard doesn't meet the lease         -
