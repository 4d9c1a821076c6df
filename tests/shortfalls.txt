The seeds of the printed tables that are read wrongly. See shortfalls.tests.

[ledger with a long row, gutter 1: a row that fits is flagged]
794 1303 2417 3017 4602 6072 8506 8553

[ledger with a long row, gutter 1: it's misread with no flag]
164 915 1146 2198 2205 2637 2748 3128 4905 5240 5483 5568 5981 6183 6546 6636 6893 6976 7605 8222
8243 8294 8631 9392 9440 9602

[ledger with a long row, gutter 1: wrong names]
405 416 1123 1314 1338 3160 3709 3711 3899 4122 4123 5668 5916 6653 6931 7668 9025 9664

[ledger with a long row, gutter 2: a row that fits is flagged]
794 1512 2273 4617

[ledger with a long row, gutter 2: it's misread with no flag]
164 2509 2796 3293 3619 4238 5590 6636 6711 9580 9703

[ledger with a long row, gutter 2: wrong names]
405 3754 3899 6931

[ledger, gutter 1: a row that fits is flagged]
285 590 739 1301 1503 3009 3159 3445 3877 3894 4218 4744 4902 6392 6466 6639 6648 7210 7596 8706
8864 9878

[ledger, gutter 1: wrong names]
46 110 302 489 518 573 700 732 966 1152 1172 1326 1348 1578 1651 1755 1898 1903 1989 2133 2297 2583
2625 2750 2913 3049 3107 3170 3329 3512 3770 3854 3867 4017 4033 4289 4522 4590 4833 4918 5061 5236
5390 5528 5615 5842 5889 6018 6097 6126 6165 6261 6510 6587 6644 6801 6802 6850 7026 7342 7388 7414
7417 7446 7553 7710 7748 7756 8076 8159 8284 8368 8411 8593 8708 8797 8851 8898 8987 9100 9145 9150
9160 9271 9305 9523 9541 9621 9654 9667 9735 9859 9869 9875 9876 9959

[ledger, gutter 2: wrong names]
9100

[printf, gutter 1: a long row is misread with no flag]
53 54 132 180 253 285 359 400 533 655 679 755 812 873 916 916 1184 1188 1216 1240 1244 1265 1292
1314 1337 1380 1419 1463 1545 1629 1688 1694 1707 1710 1721 1844 1854 1930 1955 1957 1959 2066 2111
2128 2167 2229 2229 2232 2283 2428 2428 2465 2490 2554 2576 2645 2683 2715

[printf, gutter 1: long rows change the names]
375 611 836 946 1255 1299 1482 1649 2054 2090 2106 2233 2362 2807 2853 2859

[printf, gutter 1: wrong even without the long rows]
25 77 88 130 142 288 302 318 350 364 380 461 484 503 570 571 577 608 612 626 631 632 639 663 678 695
696 712 715 738 743 757 760 764 768 809 810 818 841 849 862 871 905 924 929 937 945 950 955 960 966
979 1000 1005 1010 1012 1016 1052 1075 1079 1091 1099 1142 1201 1231 1235 1236 1243 1272 1308 1311
1322 1355 1361 1371 1392 1434 1435 1445 1451 1486 1492 1493 1522 1562 1581 1614 1620 1643 1671 1716
1734 1739 1761 1780 1819 1831 1898 1913 1914 1934 1965 1971 1979 2018 2036 2043 2055 2076 2139 2160
2186 2206 2222 2235 2251 2310 2313 2314 2332 2356 2361 2369 2388 2392 2403 2426 2435 2443 2467 2476
2484 2505 2569 2614 2616 2620 2634 2695 2703 2747 2750 2855 2877 2885 2896 2910 2928 2968 2982 2985
2997

[printf, gutter 2: a long row is misread with no flag]
82 180 409 491 723 1729 2711 2965

[printf, gutter 2: long rows change the names]
2090

[printf, gutter 2: wrong even without the long rows]
130 364 570 571 632 696 738 757 871 955 1000 1005 1075 1308 1493 1643 1819 1831 2036 2043 2206 2356
2505 2747 2750 2877 2885 2910 2997
