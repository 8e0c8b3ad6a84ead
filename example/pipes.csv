id,length
bit+motor,9.12
DC1,9.29
DC2,9.25
DC3,9.16
DC4,9.45
DC5,9.10
DP1,9.53
DP2,9.70
DP3,9.34
DP4,9.55
DP5,9.58
DP6,9.32
DP7,9.47
DP8,9.62
DP9,9.50
DP10,9.63
DP11,9.37
DP12,9.41
DP13,9.35
DP14,9.53
DP15,9.72
DP16,9.57
DP17,9.65
DP18,9.47
DP19,9.64
DP20,9.35
DP21,9.43
DP22,9.60
DP23,9.63
DP24,9.49
DP25,9.34
DP26,9.42
DP27,9.39
DP28,9.43
DP29,9.66
DP30,9.39
DP31,9.70
DP32,9.70
DP33,9.32
DP34,9.47
DP35,9.52
DP36,9.31
DP37,9.49
DP38,9.71
DP39,9.35
DP40,9.57
DP41,9.35
DP42,9.56
DP43,9.70
DP44,9.39
