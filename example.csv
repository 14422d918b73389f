from_m,to_m,recovered_m,hardness,fractures,copper
0.00,2.00,1.83,21,15,
2.00,4.00,1.48,16,18,
4.00,6.00,1.60,23,22,0.041
6.00,7.00,0.78,16,16,0.047
7.00,8.00,0.52,20,16,0.049
8.00,9.50,1.10,28,19,0.049
9.50,10.50,0.83,23,21,0.044
10.50,11.70,0.66,19,19,0.054
11.70,12.90,1.16,18,17,0.034
12.90,13.90,0.64,12,22,
13.90,14.50,0.37,16,20,0.039
14.50,15.50,1.00,36,11,0.130
15.50,17.50,2.00,35,11,0.110
17.50,19.00,1.50,29,9,0.126
19.00,20.00,0.89,34,6,0.108
20.00,21.50,1.50,35,11,0.119
21.50,23.00,1.50,32,10,0.075
23.00,24.00,0.97,33,10,0.118
24.00,25.50,1.35,34,13,
25.50,26.50,1.00,35,12,0.178
26.50,28.50,1.89,35,11,0.124
28.50,29.30,0.80,29,18,0.117
29.30,30.30,1.00,37,11,0.132
30.30,31.30,1.00,36,7,0.149
31.30,32.30,1.00,38,12,0.129
32.30,33.80,1.42,29,12,0.145
33.80,34.80,1.00,41,12,0.112
34.80,35.80,1.00,37,11,0.146
35.80,37.30,1.50,32,12,0.120
37.30,38.00,0.66,36,10,0.106
38.00,39.00,1.00,40,9,2.194
39.00,40.00,1.00,36,6,1.333
40.00,42.00,2.00,37,8,1.194
42.00,42.80,0.80,39,8,1.427
42.80,43.80,0.97,36,8,1.086
43.80,44.80,1.00,41,9,1.435
44.80,45.80,1.00,34,9,1.217
45.80,46.80,1.00,33,6,1.149
46.80,48.00,1.20,37,10,1.457
48.00,49.50,1.50,37,9,1.223
49.50,51.00,1.50,41,10,1.749
51.00,52.20,1.11,38,8,
52.20,53.20,1.00,40,11,1.627
53.20,55.20,1.85,36,9,1.208
55.20,56.20,1.00,34,11,1.494
56.20,57.70,1.50,35,9,1.481
57.70,58.70,1.00,39,7,1.463
58.70,60.70,2.00,43,7,1.906
60.70,61.50,0.80,41,5,1.157
61.50,63.50,1.50,14,31,0.535
63.50,64.50,0.51,10,26,0.609
66.70,68.20,1.37,10,25,0.486
68.20,69.20,0.61,16,25,0.502
69.20,70.00,0.74,14,27,0.397
70.00,71.20,1.20,52,4,0.470
71.20,72.00,0.78,47,5,0.625
72.00,73.50,1.39,52,3,
73.50,75.50,2.00,52,4,0.827
75.50,77.50,2.00,51,5,0.529
77.50,79.00,1.50,53,6,0.712
79.00,80.00,1.00,50,4,0.639
80.00,81.50,1.50,53,5,0.685
81.50,82.30,0.75,52,4,0.723
82.30,83.10,0.80,50,5,0.568
83.10,84.10,1.00,53,1,0.730
84.10,85.10,1.00,47,5,0.527
85.10,86.30,1.20,49,5,0.552
86.30,87.30,1.00,52,5,0.432
87.30,88.30,1.00,49,4,0.809
88.30,90.30,2.00,51,7,0.654
90.30,91.80,1.50,48,6,0.672
91.80,92.80,0.95,54,5,0.592
92.80,93.80,0.95,50,4,0.645
93.80,95.30,1.37,48,6,0.587
95.30,96.50,1.20,52,6,0.703
96.50,98.50,2.00,50,6,0.804
98.50,100.00,1.50,59,5,0.538
100.00,101.00,1.00,52,5,
101.00,102.00,1.00,50,4,0.709
102.00,104.00,2.00,56,3,0.619
104.00,106.00,1.88,52,7,0.523
106.00,106.80,0.80,52,2,0.650
106.80,107.80,1.00,51,4,0.647
107.80,108.80,1.00,50,7,0.659
108.80,109.60,0.80,51,5,0.519
109.60,112.00,2.40,51,6,0.557
112.00,113.20,1.14,68,1,0.035
113.20,114.40,1.20,68,0,0.031
114.40,115.90,1.35,74,2,0.025
115.90,117.10,1.20,72,3,0.033
117.10,117.90,0.80,69,3,0.032
117.90,118.70,0.73,67,1,0.030
118.70,119.70,1.00,70,0,0.044
119.70,120.50,0.75,65,2,0.043
120.50,121.50,1.00,49,7,0.324
121.50,123.00,1.50,49,7,0.270
123.00,124.00,0.95,45,6,
124.00,124.80,0.80,49,4,0.247
124.80,126.30,1.50,54,5,0.193
126.30,128.30,1.85,52,5,0.310
128.30,129.80,1.44,49,10,0.286
129.80,131.30,1.45,45,7,0.274
131.30,132.50,1.20,52,6,0.284
132.50,133.50,1.00,50,5,0.230
133.50,135.50,2.00,49,6,0.338
135.50,137.00,1.50,48,6,0.225
137.00,138.50,1.50,51,6,0.298
138.50,139.70,1.20,44,7,0.313
139.70,141.70,2.00,55,6,0.276
141.70,143.20,1.34,51,7,0.286
143.20,144.20,1.00,47,8,0.303
144.20,145.20,1.00,51,7,0.199
145.20,146.20,0.93,52,7,0.251
146.20,147.20,1.00,49,4,0.249
147.20,148.40,1.20,51,5,0.296
148.40,149.40,1.00,48,6,0.249
149.40,150.00,0.57,48,7,0.380
