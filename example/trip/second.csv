id,length
BHA2,14
DP2,10
DP1,10
DP3,10
