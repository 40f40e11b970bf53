# The same launch, with its sheer and its chine. This copy has two mistakes.
heights            0-4-0   0-8-0   1-0-0   1-4-0   1-8-0   2-0-0   2-4-0   2-8-0
station 0  0-0-0   -       -       0-0-6   0-0-6   0-0-6   0-0-6   0-0-6   0-0-6
station 1  2-0-0   -       0-3-2   0-6-5   0-9-5   1-0-2   1-1-0   1-1-6   1-2-2
station 2  4-0-0   0-3-3   0-8-7   1-2-0   1-6-6   1-9-3   1-10-5  1-11-6  2-0-5
station 3  6-0-0   0-6-2   1-1-2   1-7-6   2-1-6   2-4-0   2-1-4   2-6-6   2-7-7
station 4  8-0-0   0-7-4   1-3-7   1-11-5  2-6-3   2-8-1   2-9-6   2-11-1  3-0-2
station 5  10-0-0  0-8-0   1-5-2   2-1-6   2-8-2   2-10-0  2-11-4  3-0-7   3-2-1
station 6  12-0-0  0-7-5   1-5-2   2-2-1   2-8-2   2-10-0  2-11-4  3-0-7   3-2-0
station 7  14-0-0  0-6-2   1-4-1   2-1-2   2-7-2   2-8-7   2-10-3  2-11-5  3-0-6
station 8  16-0-0  0-4-0   1-2-1   1-11-3  2-5-2   2-6-6   2-8-1   2-9-2   2-10-3
station 9  18-0-0  0-0-6   0-11-1  1-8-3   2-2-2   2-3-4   2-4-6   2-5-7   2-6-6

line sheer.height      3-8-0 3-5-4 3-3-3 3-1-5 3-0-2 2-11-2 2-10-5 2-10-3 2-10-4 2-11-0
line chine.height      1-9-4 1-7-3 1-5-6 1-4-5 1-8-6 1-3-1 1-2-6 1-2-5 1-2-4 1-2-4
line chine.half-width  0-0-6 1-0-1 1-8-6 2-2-6 2-6-2 2-7-7 2-7-6 2-6-5 2-4-5 2-1-6
edge along chine
