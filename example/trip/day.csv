time,hook_load,hoist_height,rotation,pump_flow,bit_depth
2027-01-08 00:00:00,40,4,100,2000,16
2027-01-08 00:00:10,40,3,100,2000,17
2027-01-08 00:00:20,40,2,100,2000,18
2027-01-08 00:00:30,40,2,0,0,18
2027-01-08 00:00:40,40,2,0,0,18
2027-01-08 00:00:50,40,11,0,0,9
2027-01-08 00:01:00,40,11,0,0,9
2027-01-08 00:01:10,20,11,0,0,9
2027-01-08 00:01:20,20,11,0,0,9
2027-01-08 00:01:30,20,1,0,0,9
2027-01-08 00:01:40,20,1,0,0,9
2027-01-08 00:01:50,40,1,0,0,9
2027-01-08 00:02:00,40,1,0,0,9
2027-01-08 00:02:10,40,10,0,0,0
2027-01-08 00:02:20,40,10,0,0,0
2027-01-08 00:02:30,20,10,0,0,0
2027-01-08 00:02:40,20,10,0,0,0
2027-01-08 00:02:50,20,14,0,0,0
2027-01-08 00:03:00,20,14,0,0,0
2027-01-08 00:03:10,40,14,0,0,0
2027-01-08 00:03:20,40,14,0,0,0
2027-01-08 00:03:30,40,1,0,0,13
2027-01-08 00:03:40,40,1,0,0,13
2027-01-08 00:03:50,20,1,0,0,13
2027-01-08 00:04:00,20,1,0,0,13
2027-01-08 00:04:10,20,11,0,0,13
2027-01-08 00:04:20,20,11,0,0,13
2027-01-08 00:04:30,40,11,0,0,13
2027-01-08 00:04:40,40,11,0,0,13
2027-01-08 00:04:50,40,6,0,0,18
2027-01-08 00:05:00,40,6,0,0,18
2027-01-08 00:05:10,40,6,100,2000,18
2027-01-08 00:05:20,40,5,100,2000,19
2027-01-08 00:05:30,40,4,100,2000,20
2027-01-08 00:05:40,40,3,100,2000,21
