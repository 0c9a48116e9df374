time,NORTH,EAST,SOUTH
0.0,491,-100,31
0.1,510,-79,48
0.2,492,-101,31
0.3,509,-78,50
0.4,489,-100,29
0.5,509,-79,51
0.6,490,-101,29
0.7,508,-79,50
0.8,491,-98,29
0.9,510,-79,52
1.0,489,-102,30
1.1,511,-80,52
1.2,488,-98,31
1.3,509,-78,50
1.4,489,-99,30
1.5,510,-81,50
1.6,490,-102,29
1.7,512,-79,52
1.8,489,-99,29
1.9,512,-78,50
2.0,489,-99,29
2.1,510,-81,48
2.2,489,-102,32
2.3,511,-80,49
2.4,491,-101,29
2.5,508,-80,48
2.6,489,-99,28
2.7,512,-80,52
2.8,491,-98,30
2.9,508,-81,50
3.0,490,-99,32
3.1,511,-81,52
3.2,488,-100,30
3.3,510,-79,50
3.4,490,-100,28
3.5,510,-80,51
3.6,491,-99,28
3.7,510,-80,48
3.8,490,-100,32
3.9,510,-79,48
4.0,489,-100,29
4.1,509,-79,51
4.2,492,-98,29
4.3,512,-81,50
4.4,490,-99,31
4.5,509,-81,50
4.6,491,-100,29
4.7,508,-80,51
4.8,491,-99,29
4.9,509,-81,50
5.0,489,-98,31
5.1,509,-79,50
5.2,489,-99,31
5.3,511,-78,50
5.4,491,-98,30
5.5,509,-79,51
5.6,491,-99,29
5.7,511,-79,49
5.8,491,-99,29
5.9,509,-81,50
6.0,490,-100,28
6.1,509,-82,52
6.2,488,-102,30
6.3,512,-78,49
6.4,489,-101,29
6.5,510,-81,49
6.6,491,-98,30
6.7,509,-79,48
6.8,488,-101,28
6.9,512,-78,50
7.0,492,-101,31
7.1,509,-79,50
7.2,490,-102,30
7.3,509,-81,51
7.4,490,-101,31
7.5,509,-80,51
7.6,491,-101,28
7.7,511,-79,48
7.8,489,-101,32
7.9,509,-81,50
8.0,490,-100,29
8.1,508,-82,49
8.2,492,-98,28
8.3,511,-82,50
8.4,491,-99,31
8.5,511,-80,49
8.6,491,-99,32
8.7,510,-79,50
8.8,492,-99,31
8.9,510,-79,50
9.0,489,-100,30
9.1,509,-80,51
9.2,490,-101,30
9.3,509,-80,51
9.4,492,-100,30
9.5,512,-78,49
9.6,488,-101,31
9.7,510,-82,51
9.8,489,-102,29
9.9,511,-79,50
10.0,492,-100,32
10.1,509,-79,48
10.2,492,-98,28
10.3,509,-82,51
10.4,492,-101,29
10.5,511,-78,50
10.6,489,-98,29
10.7,510,-79,48
10.8,489,-102,32
10.9,509,-80,51
11.0,491,-99,31
11.1,510,-79,50
11.2,491,-100,31
11.3,510,-82,50
11.4,488,-100,29
11.5,509,-79,51
11.6,489,-100,30
11.7,511,-78,49
11.8,492,-101,28
11.9,510,-80,51
12.0,491,-99,31
12.1,510,-81,49
12.2,489,-102,31
12.3,511,-80,51
12.4,490,-99,31
12.5,508,-80,50
12.6,491,-99,31
12.7,511,-81,52
12.8,490,-100,30
12.9,511,-79,50
13.0,490,-101,29
13.1,510,-79,52
13.2,490,-99,31
13.3,511,-79,52
13.4,489,-99,31
13.5,509,-81,51
13.6,489,-102,31
13.7,511,-81,50
13.8,489,-98,32
13.9,511,-81,49
14.0,490,-101,32
14.1,509,-80,50
14.2,491,-100,28
14.3,510,-80,48
14.4,491,-101,32
14.5,512,-78,48
14.6,488,-99,29
14.7,511,-81,51
14.8,489,-101,31
14.9,511,-78,51
15.0,490,-98,30
15.1,509,-79,51
15.2,490,-99,29
15.3,511,-81,52
15.4,489,-98,28
15.5,509,-81,51
15.6,490,-100,29
15.7,510,-81,49
15.8,492,-101,29
15.9,510,-79,49
16.0,491,-100,29
16.1,508,-80,49
16.2,489,-99,31
16.3,510,-80,51
16.4,491,-101,32
16.5,509,-82,48
16.6,489,-101,31
16.7,509,-80,51
16.8,489,-101,30
16.9,509,-80,49
17.0,490,-100,31
17.1,509,-79,48
17.2,489,-102,28
17.3,510,-80,50
17.4,489,-102,29
17.5,509,-79,50
17.6,490,-101,32
17.7,511,-79,50
17.8,490,-100,31
17.9,510,-82,50
18.0,489,-100,30
18.1,512,-78,49
18.2,489,-100,32
18.3,509,-81,48
18.4,490,-102,31
18.5,511,-79,49
18.6,489,-100,28
18.7,511,-79,49
18.8,489,-102,29
18.9,510,-79,50
19.0,492,-98,32
19.1,509,-81,50
19.2,489,-100,30
19.3,511,-81,50
19.4,489,-100,31
19.5,512,-79,49
19.6,491,-100,30
19.7,509,-82,49
19.8,489,-99,30
19.9,509,-81,49
20.0,413,-99,32
20.1,576,-81,50
20.2,426,-98,30
20.3,587,-79,48
20.4,413,-100,32
20.5,607,-19,48
20.6,411,-159,30
20.7,584,-22,48
20.8,402,-163,29
20.9,589,4,49
21.0,419,-163,29
21.1,595,-15,99
21.2,403,-185,-33
21.3,572,-25,99
21.4,422,-155,-18
21.5,596,3,102
21.6,393,-169,-39
21.7,605,4,97
21.8,417,-173,-43
21.9,575,-17,120
22.0,492,-166,-25
22.1,511,4,101
22.2,489,-177,-39
22.3,510,4,106
22.4,490,-161,-38
22.5,510,-81,101
22.6,489,-100,-36
22.7,510,-80,100
22.8,489,-98,-29
22.9,511,-79,99
23.0,491,-101,-34
23.1,512,-79,50
23.2,488,-101,31
23.3,509,-82,50
23.4,488,-98,30
23.5,508,-82,51
23.6,491,-98,31
23.7,511,-80,48
23.8,491,-102,31
23.9,510,-80,51
24.0,490,-101,30
24.1,509,-81,48
24.2,489,-98,32
24.3,512,-81,52
24.4,492,-100,31
24.5,511,-80,51
24.6,489,-101,31
24.7,510,-80,48
24.8,489,-100,29
24.9,509,-80,50
25.0,489,-98,31
25.1,510,-82,50
25.2,489,-100,29
25.3,510,-81,49
25.4,488,-99,30
25.5,508,-81,49
25.6,488,-101,29
25.7,512,-80,52
25.8,490,-100,28
25.9,512,-78,50
26.0,489,-100,28
26.1,512,-81,52
26.2,491,-98,29
26.3,509,-80,51
26.4,492,-101,31
26.5,510,-81,51
26.6,489,-99,32
26.7,509,-80,48
26.8,491,-101,29
26.9,512,-78,52
27.0,491,-99,31
27.1,510,-80,50
27.2,491,-101,31
27.3,510,-78,51
27.4,491,-99,29
27.5,508,-81,50
27.6,490,-99,32
27.7,509,-79,50
27.8,488,-101,28
27.9,508,-81,48
28.0,490,-99,32
28.1,510,-82,49
28.2,491,-101,30
28.3,509,-82,50
28.4,489,-101,28
28.5,511,-81,49
28.6,489,-101,30
28.7,511,-80,49
28.8,491,-98,29
28.9,512,-78,50
29.0,489,-102,29
29.1,510,-80,50
29.2,491,-99,29
29.3,512,-80,50
29.4,491,-100,29
29.5,510,-78,49
29.6,491,-100,30
29.7,511,-79,52
29.8,490,-98,30
29.9,510,-80,49
30.0,489,-102,32
30.1,511,-81,50
30.2,488,-102,29
30.3,509,-78,49
30.4,490,-101,31
30.5,509,-78,52
30.6,491,-100,31
30.7,509,-81,52
30.8,492,-99,31
30.9,508,-80,51
31.0,489,-101,29
31.1,508,-81,52
31.2,492,-99,30
31.3,509,-80,48
31.4,491,-102,31
31.5,512,-81,52
31.6,489,-101,31
31.7,508,-79,49
31.8,491,-101,29
31.9,508,-78,50
32.0,490,-98,30
32.1,512,-81,49
32.2,491,-99,31
32.3,512,-82,49
32.4,488,-102,28
32.5,509,-81,52
32.6,490,-101,31
32.7,508,-81,51
32.8,489,-100,30
32.9,510,-80,50
33.0,489,-99,30
33.1,512,-79,49
33.2,488,-101,31
33.3,509,-81,48
33.4,488,-100,29
33.5,508,-82,51
33.6,489,-102,29
33.7,510,-79,48
33.8,490,-100,31
33.9,510,-81,50
34.0,491,-99,31
34.1,510,-78,52
34.2,489,-101,31
34.3,512,-81,48
34.4,490,-101,31
34.5,511,-81,52
34.6,490,-100,30
34.7,511,-78,50
34.8,490,-100,32
34.9,510,-79,51
35.0,492,-101,30
35.1,512,-81,49
35.2,490,-102,30
35.3,511,-79,49
35.4,491,-100,30
35.5,509,-79,52
35.6,490,-99,31
35.7,509,-80,49
35.8,492,-99,31
35.9,508,-80,52
36.0,490,-101,29
36.1,511,-78,50
36.2,489,-98,28
36.3,510,-80,52
36.4,491,-99,29
36.5,510,-82,48
36.6,491,-98,29
36.7,509,-81,50
36.8,490,-100,29
36.9,511,-80,48
37.0,488,-101,32
37.1,510,-79,52
37.2,492,-98,30
37.3,510,-78,51
37.4,491,-100,30
37.5,512,-81,50
37.6,492,-101,32
37.7,512,-80,50
37.8,492,-99,30
37.9,511,-80,49
38.0,488,-101,30
38.1,509,-81,52
38.2,491,-100,30
38.3,509,-79,52
38.4,489,-101,31
38.5,508,-80,49
38.6,491,-101,31
38.7,511,-78,48
38.8,488,-100,31
38.9,509,-82,50
39.0,490,-101,29
39.1,508,-80,50
39.2,491,-99,31
39.3,511,-81,48
39.4,491,-100,30
39.5,509,-79,49
39.6,489,-100,31
39.7,511,-80,50
39.8,490,-101,30
39.9,508,-79,51
40.0,490,-100,31
40.1,512,-79,49
40.2,489,-102,31
40.3,512,-80,49
40.4,489,-99,29
40.5,510,-82,50
40.6,489,-100,30
40.7,511,-80,50
40.8,490,-101,31
40.9,508,-79,50
41.0,491,-102,28
41.1,510,-78,51
41.2,489,-99,32
41.3,511,-79,49
41.4,490,-100,31
41.5,511,-80,50
41.6,492,-100,31
41.7,511,-81,50
41.8,491,-100,30
41.9,508,-82,50
42.0,491,-100,31
42.1,508,-80,52
42.2,489,-100,30
42.3,508,-81,49
42.4,488,-98,28
42.5,510,-80,49
42.6,488,-99,30
42.7,510,-81,49
42.8,488,-101,29
42.9,512,-82,51
43.0,489,-99,30
43.1,512,-81,51
43.2,491,-101,31
43.3,510,-81,51
43.4,489,-100,29
43.5,510,-79,49
43.6,490,-100,30
43.7,508,-81,51
43.8,491,-101,30
43.9,512,-79,51
44.0,491,-98,30
44.1,511,-78,49
44.2,491,-102,29
44.3,510,-79,49
44.4,490,-101,30
44.5,509,-81,50
44.6,488,-99,32
44.7,508,-79,50
44.8,490,-102,30
44.9,509,-79,48
45.0,445,-101,31
45.1,549,-80,49
45.2,429,-98,29
45.3,557,-79,50
45.4,436,-99,31
45.5,559,-28,49
45.6,446,-143,32
45.7,556,-33,50
45.8,438,-140,32
45.9,549,-39,49
46.0,438,-140,4
46.1,562,-31,76
46.2,439,-143,10
46.3,550,-29,73
46.4,450,-154,6
46.5,563,-36,68
46.6,428,-138,9
46.7,572,-43,72
46.8,440,-139,2
46.9,558,-46,72
47.0,492,-150,3
47.1,512,-45,75
47.2,491,-144,10
47.3,509,-43,74
47.4,492,-155,13
47.5,512,-81,67
47.6,489,-100,4
47.7,510,-79,67
47.8,489,-100,1
47.9,508,-82,75
48.0,488,-100,29
48.1,510,-80,50
48.2,490,-98,31
48.3,511,-81,50
48.4,491,-99,29
48.5,511,-78,50
48.6,491,-99,32
48.7,509,-80,50
48.8,491,-99,32
48.9,509,-80,49
49.0,488,-100,31
49.1,510,-82,51
49.2,489,-99,29
49.3,509,-81,49
49.4,491,-100,29
49.5,511,-82,51
49.6,490,-100,30
49.7,510,-81,50
49.8,489,-101,28
49.9,509,-78,51
50.0,489,-102,31
50.1,511,-78,48
50.2,490,-102,31
50.3,511,-78,50
50.4,491,-99,29
50.5,510,-81,50
50.6,488,-99,32
50.7,512,-81,50
50.8,488,-99,32
50.9,512,-81,49
51.0,488,-99,28
51.1,509,-81,49
51.2,490,-100,30
51.3,510,-81,51
51.4,488,-101,29
51.5,508,-81,49
51.6,491,-102,28
51.7,512,-80,48
51.8,490,-98,28
51.9,509,-81,52
52.0,491,-102,31
52.1,511,-82,52
52.2,490,-99,29
52.3,510,-81,48
52.4,490,-98,29
52.5,509,-81,49
52.6,492,-99,30
52.7,510,-81,49
52.8,490,-101,30
52.9,511,-80,48
53.0,491,-101,30
53.1,510,-80,51
53.2,490,-99,31
53.3,508,-80,50
53.4,490,-100,30
53.5,511,-81,52
53.6,492,-101,31
53.7,511,-81,48
53.8,490,-101,29
53.9,512,-78,48
54.0,490,-98,29
54.1,510,-79,51
54.2,488,-101,28
54.3,510,-82,52
54.4,492,-98,29
54.5,509,-79,48
54.6,491,-101,32
54.7,510,-78,49
54.8,489,-101,30
54.9,511,-79,48
55.0,491,-100,28
55.1,509,-80,49
55.2,489,-100,30
55.3,511,-81,51
55.4,489,-101,31
55.5,509,-81,52
55.6,490,-100,30
55.7,511,-81,49
55.8,489,-101,31
55.9,508,-78,51
56.0,490,-100,28
56.1,510,-81,48
56.2,491,-100,31
56.3,512,-79,50
56.4,489,-100,30
56.5,510,-80,50
56.6,489,-99,29
56.7,509,-79,48
56.8,490,-100,29
56.9,509,-81,49
57.0,490,-100,32
57.1,509,-81,52
57.2,490,-100,31
57.3,511,-79,51
57.4,492,-100,30
57.5,508,-79,49
57.6,491,-101,30
57.7,510,-79,50
57.8,491,-98,30
57.9,509,-80,49
58.0,492,-98,31
58.1,508,-79,50
58.2,491,-101,29
58.3,508,-79,49
58.4,488,-99,31
58.5,509,-79,51
58.6,490,-99,30
58.7,511,-82,52
58.8,489,-102,29
58.9,510,-78,49
59.0,491,-98,31
59.1,511,-82,51
59.2,490,-102,29
59.3,511,-79,48
59.4,491,-99,30
59.5,511,-78,51
59.6,488,-101,31
59.7,510,-79,51
59.8,491,-99,30
59.9,509,-78,48
60.0,489,-100,31
60.1,510,-80,52
60.2,488,-100,29
60.3,512,-81,51
60.4,489,-102,29
60.5,510,-81,51
60.6,491,-101,30
60.7,511,-81,49
60.8,488,-101,30
60.9,510,-80,51
61.0,490,-99,28
61.1,512,-79,49
61.2,491,-101,29
61.3,511,-81,51
61.4,490,-99,30
61.5,510,-79,51
61.6,488,-98,30
61.7,512,-79,50
61.8,489,-98,29
61.9,510,-80,49
62.0,490,-99,30
62.1,509,-78,51
62.2,490,-101,30
62.3,510,-81,51
62.4,489,-101,32
62.5,511,-82,50
62.6,490,-98,30
62.7,512,-80,49
62.8,489,-99,28
62.9,510,-82,52
63.0,492,-99,29
63.1,508,-80,51
63.2,490,-99,29
63.3,511,-80,51
63.4,491,-100,28
63.5,512,-82,49
63.6,491,-101,31
63.7,509,-79,49
63.8,488,-100,28
63.9,511,-81,51
64.0,490,-99,32
64.1,511,-80,49
64.2,489,-99,30
64.3,508,-81,52
64.4,490,-99,31
64.5,511,-81,52
64.6,492,-101,30
64.7,511,-81,48
64.8,491,-101,32
64.9,508,-79,52
65.0,489,-101,30
65.1,512,-79,50
65.2,490,-98,32
65.3,509,-80,48
65.4,488,-100,29
65.5,512,-81,52
65.6,488,-99,31
65.7,511,-78,51
65.8,490,-100,32
65.9,509,-80,51
66.0,492,-102,32
66.1,512,-81,51
66.2,489,-102,30
66.3,511,-81,51
66.4,492,-102,30
66.5,508,-78,49
66.6,492,-99,32
66.7,509,-79,52
66.8,489,-101,29
66.9,511,-80,49
67.0,491,-100,31
67.1,511,-81,50
67.2,490,-101,31
67.3,509,-79,49
67.4,489,-102,30
67.5,512,-80,52
67.6,490,-101,29
67.7,509,-80,50
67.8,490,-101,28
67.9,511,-79,49
68.0,489,-101,28
68.1,508,-81,52
68.2,491,-101,30
68.3,510,-80,50
68.4,488,-100,29
68.5,509,-79,50
68.6,489,-102,32
68.7,512,-80,49
68.8,490,-98,31
68.9,511,-79,51
69.0,491,-98,30
69.1,510,-79,49
69.2,489,-100,31
69.3,511,-82,50
69.4,491,-98,30
69.5,510,-80,50
69.6,488,-101,31
69.7,508,-78,50
69.8,492,-99,29
69.9,509,-81,51
70.0,491,-101,-54
70.1,511,-79,124
70.2,491,-101,-45
70.3,510,-80,128
70.4,491,-101,-55
70.5,508,-81,136
70.6,492,-101,-43
70.7,508,-79,104
70.8,489,-99,-54
70.9,512,-81,117
71.0,491,-101,-27
71.1,508,-82,131
71.2,491,-99,-38
71.3,510,-80,134
71.4,491,-100,-52
71.5,509,-81,131
71.6,491,-102,-50
71.7,509,-81,107
71.8,489,-100,-35
71.9,509,-81,132
72.0,491,-100,30
72.1,510,-80,50
72.2,491,-192,28
72.3,510,-9,52
72.4,491,-168,29
72.5,511,3,48
72.6,488,-168,31
72.7,512,11,51
72.8,492,-193,30
72.9,508,10,52
73.0,492,-178,28
73.1,509,-7,51
73.2,490,-198,29
73.3,511,7,49
73.4,489,-183,30
73.5,510,-7,49
73.6,488,-175,32
73.7,512,0,51
73.8,491,-167,31
73.9,511,-8,52
74.0,491,-194,31
74.1,510,-13,49
74.2,490,-99,30
74.3,509,-81,49
74.4,407,-98,30
74.5,591,-80,49
74.6,404,-98,31
74.7,565,-80,51
74.8,427,-99,29
74.9,566,-82,51
75.0,433,-100,31
75.1,583,-79,50
75.2,427,-100,29
75.3,566,-81,50
75.4,420,-99,29
75.5,572,-78,49
75.6,429,-98,31
75.7,571,-78,50
75.8,422,-102,28
75.9,589,-81,49
76.0,420,-99,31
76.1,571,-81,51
76.2,417,-100,30
76.3,584,-79,48
76.4,489,-100,31
76.5,512,-79,49
76.6,492,-100,30
76.7,509,-82,50
76.8,491,-101,30
76.9,509,-79,50
77.0,492,-99,32
77.1,510,-78,52
77.2,489,-99,31
77.3,509,-81,51
77.4,492,-100,30
77.5,511,-79,50
77.6,490,-99,30
77.7,511,-82,50
77.8,490,-99,31
77.9,511,-81,49
78.0,491,-100,30
78.1,509,-81,49
78.2,490,-100,32
78.3,510,-81,52
78.4,488,-99,29
78.5,509,-82,52
78.6,488,-101,29
78.7,512,-80,51
78.8,489,-101,29
78.9,509,-81,50
79.0,490,-99,29
79.1,511,-79,50
79.2,489,-99,29
79.3,509,-78,51
79.4,491,-99,30
79.5,510,-79,48
79.6,488,-100,30
79.7,511,-80,50
79.8,491,-100,32
79.9,509,-79,48
80.0,492,-101,31
80.1,510,-80,51
80.2,491,-101,32
80.3,511,-81,51
80.4,491,-101,30
80.5,510,-81,51
80.6,489,-99,29
80.7,512,-81,49
80.8,488,-102,31
80.9,511,-78,49
81.0,489,-99,29
81.1,510,-80,48
81.2,489,-101,31
81.3,508,-82,49
81.4,488,-101,28
81.5,511,-81,50
81.6,488,-101,28
81.7,511,-79,51
81.8,488,-100,32
81.9,509,-82,49
82.0,490,-99,31
82.1,508,-81,50
82.2,490,-102,32
82.3,509,-82,52
82.4,489,-101,29
82.5,508,-78,49
82.6,489,-100,29
82.7,509,-81,49
82.8,489,-100,31
82.9,509,-80,49
83.0,490,-101,29
83.1,511,-81,51
83.2,488,-100,32
83.3,508,-79,51
83.4,489,-100,30
83.5,508,-80,52
83.6,491,-100,29
83.7,511,-81,49
83.8,489,-102,28
83.9,510,-79,51
84.0,490,-101,30
84.1,509,-82,51
84.2,489,-98,32
84.3,509,-81,51
84.4,491,-100,30
84.5,509,-79,50
84.6,490,-101,30
84.7,509,-78,51
84.8,490,-100,30
84.9,509,-82,50
85.0,488,-98,28
85.1,509,-78,51
85.2,491,-99,28
85.3,512,-79,50
85.4,490,-101,29
85.5,511,-81,51
85.6,488,-100,32
85.7,509,-79,50
85.8,488,-101,29
85.9,509,-80,51
86.0,488,-102,31
86.1,510,-78,48
86.2,492,-99,29
86.3,509,-79,51
86.4,489,-98,29
86.5,511,-79,51
86.6,489,-100,29
86.7,510,-82,49
86.8,488,-99,30
86.9,511,-79,51
87.0,490,-100,32
87.1,509,-81,50
87.2,490,-98,29
87.3,508,-80,48
87.4,490,-99,28
87.5,509,-79,50
87.6,491,-101,31
87.7,510,-79,52
87.8,489,-98,30
87.9,512,-79,49
88.0,491,-99,29
88.1,509,-78,49
88.2,489,-101,31
88.3,510,-79,49
88.4,490,-101,28
88.5,509,-81,50
88.6,490,-100,28
88.7,509,-80,50
88.8,491,-100,30
88.9,510,-79,52
89.0,488,-99,31
89.1,512,-82,48
89.2,492,-102,30
89.3,510,-82,52
89.4,488,-101,28
89.5,510,-81,49
89.6,491,-99,31
89.7,508,-82,52
89.8,489,-101,31
89.9,510,-80,51
