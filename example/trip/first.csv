id,length
BHA1,10
DP1,10
DP2,10.09
DP3,10
