time,hook_load,hoist_height,rotation,pump_flow,bit_depth
2027-01-08 06:00:00,69.4,5.99,109,1907,420.04
2027-01-08 06:00:10,69.7,5.79,113,1883,420.24
2027-01-08 06:00:20,69.1,5.57,108,1897,420.44
2027-01-08 06:00:30,69.2,5.39,111,1942,420.64
2027-01-08 06:00:40,69.7,5.16,110,1888,420.84
2027-01-08 06:00:50,68.6,5.00,110,1863,421.04
2027-01-08 06:01:00,69.2,4.78,107,1882,421.24
2027-01-08 06:01:10,68.5,4.58,109,1901,421.44
2027-01-08 06:01:20,70.5,4.37,108,1895,421.64
2027-01-08 06:01:30,69.9,4.17,113,1875,421.84
2027-01-08 06:01:40,68.2,3.98,108,1888,422.04
2027-01-08 06:01:50,69.4,3.79,110,1895,422.24
2027-01-08 06:02:00,70.1,3.59,109,1923,422.44
2027-01-08 06:02:10,68.3,3.38,111,1900,422.64
2027-01-08 06:02:20,68.5,3.19,109,1889,422.84
2027-01-08 06:02:30,68.2,3.00,109,1922,423.04
2027-01-08 06:02:40,69.3,2.78,111,1905,423.24
2027-01-08 06:02:50,69.1,2.56,110,1917,423.44
2027-01-08 06:03:00,69.4,2.39,113,1908,423.64
2027-01-08 06:03:10,70.6,2.16,109,1852,423.84
2027-01-08 06:03:20,69.7,1.98,114,1893,424.04
2027-01-08 06:03:30,67.4,1.80,107,1876,424.24
2027-01-08 06:03:40,68.9,1.59,109,1904,424.44
2027-01-08 06:03:50,67.5,1.41,110,1902,424.64
2027-01-08 06:04:00,69.5,1.18,110,1882,424.84
2027-01-08 06:04:10,68.9,1.01,112,1898,425.02
2027-01-08 06:04:20,69.1,1.01,111,1904,425.02
2027-01-08 06:04:30,68.8,2.09,112,1906,423.92
2027-01-08 06:04:40,69.0,2.55,112,1916,423.52
2027-01-08 06:04:50,69.1,2.48,113,1898,423.52
2027-01-08 06:05:00,69.0,2.52,112,1905,423.52
2027-01-08 06:05:10,69.0,2.53,0,0,423.52
2027-01-08 06:05:20,23.7,2.50,0,0,423.52
2027-01-08 06:05:30,20.2,7.03,0,0,423.52
2027-01-08 06:05:40,20.9,12.06,0,0,423.52
2027-01-08 06:05:50,20.9,12.06,0,0,423.52
2027-01-08 06:06:00,19.6,12.07,0,0,423.52
2027-01-08 06:06:10,21.5,12.05,0,0,423.52
2027-01-08 06:06:20,20.4,12.05,0,0,423.52
2027-01-08 06:06:30,19.3,12.05,0,0,423.52
2027-01-08 06:06:40,20.3,12.07,0,0,423.52
2027-01-08 06:06:50,19.9,12.07,0,0,423.52
2027-01-08 06:07:00,21.2,12.07,0,0,423.52
2027-01-08 06:07:10,19.3,12.06,0,0,423.52
2027-01-08 06:07:20,20.0,12.07,0,0,423.52
2027-01-08 06:07:30,20.3,12.06,0,0,423.52
2027-01-08 06:07:40,20.7,12.06,0,0,423.52
2027-01-08 06:07:50,49.5,12.06,0,0,423.52
2027-01-08 06:08:00,68.8,12.07,0,1901,423.52
2027-01-08 06:08:10,69.0,12.06,0,1880,423.52
2027-01-08 06:08:20,70.3,11.68,0,1877,423.92
2027-01-08 06:08:30,71.3,10.67,0,1893,424.92
2027-01-08 06:08:40,69.0,10.39,0,1884,425.20
2027-01-08 06:08:50,69.9,10.21,0,1898,425.40
2027-01-08 06:09:00,70.6,10.00,0,1885,425.60
2027-01-08 06:09:10,68.4,9.80,0,1893,425.80
2027-01-08 06:09:20,70.2,9.58,0,1934,426.00
2027-01-08 06:09:30,68.5,9.40,0,1934,426.20
2027-01-08 06:09:40,70.0,9.20,0,1901,426.40
2027-01-08 06:09:50,68.1,8.98,0,1898,426.60
2027-01-08 06:10:00,69.4,8.81,0,1903,426.80
2027-01-08 06:10:10,69.5,8.59,0,1937,427.00
2027-01-08 06:10:20,69.0,8.41,0,1898,427.20
2027-01-08 06:10:30,69.3,8.17,0,1939,427.40
2027-01-08 06:10:40,68.1,8.00,0,1936,427.60
2027-01-08 06:10:50,70.1,7.77,0,1904,427.80
2027-01-08 06:11:00,69.9,7.58,0,1891,428.00
2027-01-08 06:11:10,70.2,7.39,0,1889,428.20
2027-01-08 06:11:20,70.4,7.18,0,1892,428.40
2027-01-08 06:11:30,69.5,6.99,0,1926,428.60
2027-01-08 06:11:40,70.3,6.81,0,1914,428.80
2027-01-08 06:11:50,70.0,6.59,0,1889,429.00
2027-01-08 06:12:00,70.3,6.36,0,1897,429.20
2027-01-08 06:12:10,69.0,6.18,0,1880,429.40
2027-01-08 06:12:20,69.9,5.95,0,1918,429.60
2027-01-08 06:12:30,69.2,5.77,0,1876,429.80
2027-01-08 06:12:40,69.2,5.62,0,1914,430.00
2027-01-08 06:12:50,70.8,5.38,0,1913,430.20
2027-01-08 06:13:00,69.3,5.21,0,1899,430.40
2027-01-08 06:13:10,69.1,5.00,0,1886,430.60
2027-01-08 06:13:20,69.7,4.79,0,1922,430.80
2027-01-08 06:13:30,69.4,4.57,0,1935,431.00
2027-01-08 06:13:40,69.5,4.38,0,1921,431.20
2027-01-08 06:13:50,71.6,4.19,0,1890,431.40
2027-01-08 06:14:00,70.3,4.00,0,1943,431.60
2027-01-08 06:14:10,70.9,3.77,0,1911,431.80
2027-01-08 06:14:20,69.2,3.62,0,1929,432.00
2027-01-08 06:14:30,69.4,3.37,0,1896,432.20
2027-01-08 06:14:40,69.3,3.19,0,1903,432.40
2027-01-08 06:14:50,69.6,3.00,0,1922,432.60
2027-01-08 06:15:00,69.4,2.82,0,1871,432.80
2027-01-08 06:15:10,68.7,2.56,0,1879,433.00
2027-01-08 06:15:20,68.7,2.38,0,1876,433.20
2027-01-08 06:15:30,69.3,2.19,0,1882,433.40
2027-01-08 06:15:40,70.2,1.99,0,1890,433.60
2027-01-08 06:15:50,68.9,1.80,0,1887,433.80
2027-01-08 06:16:00,69.2,1.60,0,1907,434.00
2027-01-08 06:16:10,71.8,1.39,0,1909,434.20
2027-01-08 06:16:20,70.7,1.17,0,1924,434.40
2027-01-08 06:16:30,68.5,1.00,0,1933,434.59
2027-01-08 06:16:40,71.1,1.00,0,1879,434.59
2027-01-08 06:16:50,68.7,1.92,0,1878,433.69
2027-01-08 06:17:00,70.7,2.51,0,1891,433.09
2027-01-08 06:17:10,68.8,2.47,0,1897,433.09
2027-01-08 06:17:20,69.4,2.49,0,1878,433.09
2027-01-08 06:17:30,69.2,2.53,0,0,433.09
2027-01-08 06:17:40,28.8,2.47,0,0,433.09
2027-01-08 06:17:50,19.3,6.08,0,0,433.09
2027-01-08 06:18:00,20.7,11.85,0,0,433.09
2027-01-08 06:18:10,19.0,11.85,0,0,433.09
2027-01-08 06:18:20,20.1,11.86,0,0,433.09
2027-01-08 06:18:30,19.9,11.84,0,0,433.09
2027-01-08 06:18:40,20.0,11.85,0,0,433.09
2027-01-08 06:18:50,19.9,11.85,0,0,433.09
2027-01-08 06:19:00,19.6,11.85,0,0,433.09
2027-01-08 06:19:10,20.0,11.82,0,0,433.09
2027-01-08 06:19:20,19.8,11.85,0,0,433.09
2027-01-08 06:19:30,20.0,11.82,0,0,433.09
2027-01-08 06:19:40,20.3,11.83,0,0,433.09
2027-01-08 06:19:50,21.7,11.85,0,0,433.09
2027-01-08 06:20:00,20.0,11.83,0,0,433.09
2027-01-08 06:20:10,19.5,11.87,0,0,433.09
2027-01-08 06:20:20,20.6,11.85,0,0,433.09
2027-01-08 06:20:30,20.9,11.87,0,0,433.09
2027-01-08 06:20:40,20.2,11.86,0,0,433.09
2027-01-08 06:20:50,19.2,11.82,0,0,433.09
2027-01-08 06:21:00,19.5,11.86,0,0,433.09
2027-01-08 06:21:10,20.1,11.88,0,0,433.09
2027-01-08 06:21:20,70.3,11.87,0,1865,423.74
2027-01-08 06:21:30,72.0,11.86,0,1927,423.74
2027-01-08 06:21:40,71.9,11.55,0,1912,424.04
2027-01-08 06:21:50,71.3,10.55,0,1948,425.04
2027-01-08 06:22:00,70.0,10.18,111,1899,425.40
2027-01-08 06:22:10,71.0,10.03,113,1891,425.60
2027-01-08 06:22:20,70.9,9.79,113,1883,425.80
2027-01-08 06:22:30,69.8,9.56,111,1908,426.00
2027-01-08 06:22:40,71.2,9.40,107,1893,426.20
2027-01-08 06:22:50,69.7,9.21,112,1873,426.40
2027-01-08 06:23:00,71.0,8.99,110,1914,426.60
2027-01-08 06:23:10,70.1,8.79,109,1888,426.80
2027-01-08 06:23:20,69.8,8.61,111,1896,427.00
2027-01-08 06:23:30,69.3,8.42,110,1904,427.20
2027-01-08 06:23:40,71.1,8.22,109,1855,427.40
2027-01-08 06:23:50,70.4,7.99,109,1928,427.60
2027-01-08 06:24:00,70.3,7.80,108,1915,427.80
2027-01-08 06:24:10,70.1,7.60,110,1904,428.00
2027-01-08 06:24:20,70.9,7.37,109,1905,428.20
2027-01-08 06:24:30,70.3,7.21,112,1887,428.40
2027-01-08 06:24:40,71.6,6.99,111,1924,428.60
2027-01-08 06:24:50,69.7,6.78,110,1896,428.80
2027-01-08 06:25:00,69.3,6.60,110,1904,429.00
2027-01-08 06:25:10,70.9,6.40,108,1907,429.20
2027-01-08 06:25:20,70.3,6.18,108,1924,429.40
2027-01-08 06:25:30,68.7,5.98,112,1894,429.60
2027-01-08 06:25:40,70.1,5.81,108,1895,429.80
2027-01-08 06:25:50,70.9,5.58,109,1902,430.00
2027-01-08 06:26:00,71.4,5.38,111,1899,430.20
2027-01-08 06:26:10,70.3,5.17,114,1911,430.40
2027-01-08 06:26:20,70.8,4.99,114,1888,430.60
2027-01-08 06:26:30,69.8,4.78,110,1907,430.80
2027-01-08 06:26:40,69.0,4.59,111,1921,431.00
2027-01-08 06:26:50,70.4,4.41,114,1890,431.20
2027-01-08 06:27:00,70.4,4.21,113,1900,431.40
2027-01-08 06:27:10,71.5,3.97,112,1909,431.60
2027-01-08 06:27:20,71.3,3.80,112,1892,431.80
2027-01-08 06:27:30,71.7,3.56,111,1888,432.00
2027-01-08 06:27:40,72.2,3.37,110,1900,432.20
2027-01-08 06:27:50,71.3,3.19,108,1898,432.40
2027-01-08 06:28:00,71.6,3.00,108,1877,432.60
2027-01-08 06:28:10,69.6,2.79,110,1894,432.80
2027-01-08 06:28:20,70.2,2.59,113,1920,433.00
2027-01-08 06:28:30,70.3,2.40,110,1925,433.20
2027-01-08 06:28:40,71.4,2.20,115,1920,433.40
2027-01-08 06:28:50,71.4,2.01,108,1894,433.60
2027-01-08 06:29:00,70.3,1.80,110,1877,433.80
2027-01-08 06:29:10,70.0,1.59,109,1892,434.00
2027-01-08 06:29:20,69.4,1.39,107,1893,434.20
2027-01-08 06:29:30,70.1,1.19,113,1892,434.40
2027-01-08 06:29:40,70.3,0.96,108,1905,434.59
2027-01-08 06:29:50,70.4,2.51,109,1916,442.44
2027-01-08 06:30:00,70.8,2.52,109,1918,442.44
2027-01-08 06:30:10,70.2,2.49,113,1874,442.44
2027-01-08 06:30:20,69.9,2.53,110,1908,442.44
2027-01-08 06:30:30,70.8,2.50,114,1901,442.44
2027-01-08 06:30:40,71.8,2.50,109,1895,442.44
2027-01-08 06:30:50,70.7,2.54,109,1909,442.44
2027-01-08 06:31:00,69.4,2.51,110,1908,442.44
2027-01-08 06:31:10,70.7,2.49,110,1901,442.44
2027-01-08 06:31:20,71.5,2.50,110,1876,442.44
2027-01-08 06:31:30,71.3,2.50,108,1923,442.44
2027-01-08 06:31:40,71.4,2.50,110,1875,442.44
2027-01-08 06:31:50,68.7,2.50,107,1913,442.44
2027-01-08 06:32:00,70.3,2.50,109,1908,442.44
2027-01-08 06:32:10,71.2,2.50,112,1915,442.44
2027-01-08 06:32:20,70.5,2.47,111,1889,442.44
2027-01-08 06:32:30,69.8,2.47,106,1926,442.44
2027-01-08 06:32:40,72.0,2.52,115,1864,442.44
2027-01-08 06:32:50,71.2,2.48,107,1912,442.44
2027-01-08 06:33:00,71.4,2.49,106,1870,442.44
2027-01-08 06:33:10,70.4,2.51,114,1909,442.44
2027-01-08 06:33:20,69.8,2.48,110,1912,442.44
2027-01-08 06:33:30,69.0,2.50,109,1916,442.44
2027-01-08 06:33:40,69.3,2.51,113,1927,442.44
2027-01-08 06:38:50,71.8,2.50,110,1879,442.44
2027-01-08 06:39:00,70.6,2.49,111,1914,442.44
2027-01-08 06:39:10,70.5,2.52,107,1889,442.44
2027-01-08 06:39:20,72.0,2.50,112,1851,442.44
2027-01-08 06:39:30,71.8,2.49,108,1918,442.44
2027-01-08 06:39:40,70.7,2.47,113,1882,442.44
2027-01-08 06:39:50,70.3,2.79,0,0,442.14
2027-01-08 06:40:00,70.3,7.49,0,0,437.44
2027-01-08 06:40:10,71.1,12.49,0,0,432.44
2027-01-08 06:40:20,70.7,17.49,0,0,427.44
2027-01-08 06:40:30,70.0,22.49,0,0,422.44
2027-01-08 06:40:40,69.4,27.51,0,0,417.44
2027-01-08 06:40:50,28.2,29.26,0,0,415.67
2027-01-08 06:41:00,20.5,29.27,0,0,415.67
2027-01-08 06:41:10,20.9,29.27,0,0,415.67
2027-01-08 06:41:20,18.9,29.26,0,0,415.67
2027-01-08 06:41:30,19.7,26.46,0,0,415.67
2027-01-08 06:41:40,20.5,16.76,0,0,415.67
2027-01-08 06:41:50,19.6,6.78,0,0,415.67
2027-01-08 06:42:00,19.8,1.00,0,0,415.67
2027-01-08 06:42:10,69.2,2.48,0,0,414.17
2027-01-08 06:42:20,68.0,7.48,0,0,409.17
2027-01-08 06:42:30,68.5,12.51,0,0,404.17
2027-01-08 06:42:40,68.8,17.49,0,0,399.17
2027-01-08 06:42:50,67.6,22.50,0,0,394.17
2027-01-08 06:43:00,69.0,27.50,0,0,389.17
2027-01-08 06:43:10,38.9,29.54,0,0,387.16
2027-01-08 06:43:20,20.3,29.48,0,0,387.16
2027-01-08 06:43:30,19.2,29.52,0,0,387.16
2027-01-08 06:43:40,20.6,29.54,0,0,387.16
2027-01-08 06:43:50,19.9,28.52,0,0,387.16
2027-01-08 06:44:00,19.4,20.01,0,0,387.16
2027-01-08 06:44:10,20.6,10.04,0,0,387.16
2027-01-08 06:44:20,20.1,1.61,0,0,387.16
2027-01-08 06:44:30,63.4,1.11,0,0,387.06
2027-01-08 06:44:40,65.7,5.49,0,0,382.66
2027-01-08 06:44:50,66.5,10.52,0,0,377.66
2027-01-08 06:45:00,66.1,15.52,0,0,372.66
2027-01-08 06:45:10,66.1,20.51,0,0,367.66
2027-01-08 06:45:20,66.2,25.49,0,0,362.66
2027-01-08 06:45:30,65.3,29.29,0,0,358.85
2027-01-08 06:45:40,20.0,29.32,0,0,358.85
2027-01-08 06:45:50,21.5,29.29,0,0,358.85
2027-01-08 06:46:00,20.3,29.31,0,0,358.85
2027-01-08 06:46:10,19.1,29.30,0,0,358.85
2027-01-08 06:46:20,20.4,24.82,0,0,358.85
2027-01-08 06:46:30,19.4,14.80,0,0,358.85
2027-01-08 06:46:40,19.7,4.82,0,0,358.85
2027-01-08 06:46:50,19.9,1.00,0,0,358.85
2027-01-08 06:47:00,63.8,2.99,0,0,356.85
2027-01-08 06:47:10,62.8,8.00,0,0,351.85
2027-01-08 06:47:20,63.6,13.00,0,0,346.85
2027-01-08 06:47:30,62.9,18.01,0,0,341.85
