The seeds of the printed tables that are read wrongly. See shortfalls.tests.

[centered headings: misread with no flag]
24 32 90 98 150 322 331 412 516 546 571 637 666 685 689 709 931 996 1072 1099 1114 1138 1226 1369
1403 1415 1495 1581 1635 1656 1658 1702 1732 1767 1782 1794 1845 1889 1902 1919 1953 1976 2033 2084
2123 2154 2167 2253 2282 2285 2331 2343 2371 2447 2504 2646 2655 2676 2739 2894 2948 2976 2992

[centered, gutter 1: a long row is misread with no flag]
21 60 70 86 132 196 253 376 445 586 650 679 725 748 778 812 822 893 916 992 1000 1199 1312 1339 1362
1378 1394 1547 1629 1690 1745 1780 1834 1862 1964 2024 2094 2098 2123 2149 2186 2193 2229 2229 2232
2255 2343 2472 2547 2574 2620 2717 2740 2749

[centered, gutter 1: long rows change other rows' cells]
554 678 972 1074 1459 2233

[centered, gutter 1: long rows change the names]
142 178 266 280 292 484 493 494 523 581 647 869 1044 1139 1316 1444 1470 1492 1501 1539 1561 1647
1660 1680 1768 1791 1819 1849 1961 2160 2460 2559 2603 2638 2704 2712 2783 2828 2991

[centered, gutter 1: wrong cells with no long rows]
158 270 274 483 592 680 683 781 862 1172 1282 1357 1371 1421 1466 1570 1668 2215 2401 2416 2591 2599
2862

[centered, gutter 1: wrong names with no long rows]
43 185 198 218 252 257 288 359 381 385 403 423 429 455 503 543 547 557 577 600 611 762 766 808 827
854 860 909 937 950 979 1028 1087 1091 1106 1195 1200 1203 1216 1244 1250 1253 1268 1294 1347 1351
1361 1403 1439 1451 1460 1473 1500 1512 1562 1615 1642 1658 1719 1799 1879 1882 1909 2007 2028 2037
2109 2214 2219 2247 2249 2298 2310 2355 2380 2447 2462 2505 2517 2554 2555 2569 2583 2607 2626 2639
2656 2662 2747 2754 2891 2893 2907 2930 2937 2944 2972

[centered, gutter 2: a long row is misread with no flag]
196 406 748 916 919 975 1000 1262 1281 1305 1323 1482 1781 2442 2711 2749

[centered, gutter 2: long rows change other rows' cells]
1421

[centered, gutter 2: long rows change the names]
142 199 202 266 494 634 1044 1470 1561 1645 1647 1680 1817 1849 1986 2160 2430 2800 2873

[centered, gutter 2: wrong cells with no long rows]
270 683

[centered, gutter 2: wrong names with no long rows]
43 381 423 429 455 503 547 600 854 937 979 1028 1087 1106 1244 1347 1403 1439 1642 1882 2214 2247
2249 2298 2355 2380 2447 2517 2554 2555 2583 2662 2747 2754 2907 2930 2944

[dotted, gutter 1: a long row is misread with no flag]
113 113 132 147 400 487 519 619 652 673 737 738 813 921 926 1049 1061 1182 1276 1323 1451 1527 1548
1576 1594 1687 1690 1710 1836 1918 1948 2210 2250 2356 2581 2585 2679 2820 2900 2941 2957 2960

[dotted, gutter 1: long rows change the names]
63 212 343 552 887 1822 1935 2056 2064 2139 2305 2550 2619 2834 2934

[dotted, gutter 1: wrong cells with no long rows]
1850

[dotted, gutter 1: wrong names with no long rows]
55 87 130 214 217 218 249 252 257 486 531 543 548 577 678 694 712 760 764 858 914 929 937 979 1012
1026 1040 1052 1060 1062 1075 1093 1109 1199 1262 1308 1351 1375 1403 1434 1452 1460 1525 1628 1643
1656 1751 1816 1848 1882 1886 2046 2076 2094 2161 2251 2254 2310 2341 2352 2369 2371 2392 2435 2460
2466 2495 2514 2554 2580 2614 2714 2755 2827 2857 2865 2870 2965

[dotted, gutter 2: a long row is misread with no flag]
470 1116 1182 1567 2094

[dotted, gutter 2: long rows change the names]
2064 2139

[dotted, gutter 2: wrong names with no long rows]
130 218 543 548 1375 1403 1434 1452 1643 1848 2460 2495 2554 2714 2865

[fitting, gutter 1: a row is flagged]
29 34 41 52 140 260 451 452 687 780 871 1006 1133 1417 1607 1643 1752 1794 1807 1824 1881 1898 1949
1961 2015 2358 2423 2532 2604 2628 2718 2731 2767 2775 2858 2893 2899 2980

[fitting, gutter 1: wrong names]
25 69 72 87 107 125 153 202 204 214 218 249 257 280 286 345 373 385 412 421 436 445 457 486 503 510
515 536 547 548 555 577 587 601 608 612 673 688 694 695 760 764 809 810 852 883 929 955 969 976 1002
1010 1060 1099 1237 1243 1308 1351 1352 1355 1430 1434 1437 1442 1452 1460 1486 1562 1571 1613 1643
1660 1722 1735 1760 1797 1808 1825 1833 1850 1900 1918 1920 1934 1952 1979 2041 2043 2067 2088 2106
2123 2139 2152 2154 2166 2167 2180 2205 2281 2340 2356 2388 2392 2407 2429 2430 2446 2457 2466 2476
2485 2501 2505 2543 2569 2596 2601 2620 2634 2702 2865 2875 2885 2904 2932 2933 2972 2982 2988

[fitting, gutter 2: wrong names]
373 515 548 883 955 1060 1437 1850 2041 2043 2088 2152 2154 2180 2356 2430 2457 2865

[ledger with a long row, gutter 1: a row that fits is flagged]
794 1303 2417 3017 4602 6072 8506 8553

[ledger with a long row, gutter 1: it's misread with no flag]
164 915 1146 2198 2205 2637 2748 3128 4905 5240 5483 5568 5981 6183 6546 6893 6976 7605 8222 8243
8294 8631 9392 9440 9602

[ledger with a long row, gutter 1: wrong names]
405 416 1123 1314 1338 3160 3709 3711 3899 4122 4123 5668 5916 6653 6931 7668 9025 9664

[ledger with a long row, gutter 2: a row that fits is flagged]
794 1512 2273 4617

[ledger with a long row, gutter 2: it's misread with no flag]
2509 2796 3293 3619 4238 5590 6711 9580 9703

[ledger with a long row, gutter 2: wrong names]
405 3754 3899 6931

[ledger, gutter 1: a row that fits is flagged]
285 590 739 1301 1503 3009 3159 3445 3877 3894 4218 4744 4902 6392 6466 6639 6648 7210 7596 8706
8864 9878

[ledger, gutter 1: wrong names]
46 110 302 489 518 573 700 732 966 1152 1172 1326 1348 1578 1651 1755 1898 1903 1989 2133 2297 2583
2625 2750 2913 3049 3107 3170 3329 3512 3770 3854 3867 4017 4033 4289 4522 4590 4833 4918 5061 5236
5390 5528 5615 5842 5889 6018 6097 6126 6165 6261 6510 6587 6644 6801 6802 6850 7026 7342 7388 7414
7417 7446 7553 7710 7748 7756 8076 8159 8284 8368 8411 8593 8708 8797 8851 8898 8987 9100 9145 9150
9160 9271 9305 9523 9541 9621 9654 9667 9735 9859 9869 9875 9876 9959

[ledger, gutter 2: wrong names]
9100

[left headings: misread with no flag]
41 292 345 384 444 546 592 599 609 668 675 1122 1407 1409 1424 1470 1609 1655 1685 1726 1732 1845
1861 1919 1999 2132 2261 2478 2496 2503 2822 2872 2893 2948 2978

[moved report, gutter 1: flagged]
383 730 1294 1535 1583 1764 1888 1902 2096 2221 2513 2626

[moved report, gutter 1: title_kept]
2 30 45 273 641 667 921 1017 1066 1112 1302 1419 1717 2114 2316 2372 2434 2467 2507 2515 2541 2552
2623 2671 2719 2846 2857 2880 2934

[moved report, gutter 2: title_kept]
30 396 610 904 917 921 1111 1438 1790 2229 2541 2552 2577 2756 2846 2890 2910 2936

[printf, gutter 1: a long row is misread with no flag]
53 54 132 180 253 285 359 400 533 655 679 755 812 873 916 916 1184 1188 1216 1240 1244 1265 1292
1314 1337 1380 1419 1463 1545 1629 1688 1694 1707 1710 1721 1844 1854 1930 1955 1957 1959 2066 2111
2128 2167 2229 2229 2232 2283 2428 2428 2465 2490 2554 2576 2645 2683 2715

[printf, gutter 1: long rows change the names]
375 611 836 946 1255 1299 1482 1649 2054 2090 2106 2233 2362 2807 2853 2859

[printf, gutter 1: wrong cells with no long rows]
678 1142 1371 1716 1761

[printf, gutter 1: wrong names with no long rows]
25 77 88 130 142 288 302 318 350 364 380 461 484 503 570 571 577 608 612 626 631 632 639 663 695 696
712 715 738 743 757 760 764 768 809 810 818 841 849 862 871 905 924 929 937 945 950 955 960 966 979
1000 1005 1010 1012 1016 1052 1075 1079 1091 1099 1201 1231 1235 1236 1243 1272 1308 1311 1322 1355
1361 1392 1434 1435 1445 1451 1486 1492 1493 1522 1562 1581 1614 1620 1643 1671 1734 1739 1780 1819
1831 1898 1913 1914 1934 1965 1971 1979 2018 2036 2043 2055 2076 2139 2160 2186 2206 2222 2235 2251
2310 2313 2314 2332 2356 2361 2369 2388 2392 2403 2426 2435 2443 2467 2476 2484 2505 2569 2614 2616
2620 2634 2695 2703 2747 2750 2855 2877 2885 2896 2910 2928 2968 2982 2985 2997

[printf, gutter 2: a long row is misread with no flag]
82 180 409 491 723 1729 2711 2965

[printf, gutter 2: long rows change the names]
2090

[printf, gutter 2: wrong names with no long rows]
130 364 570 571 632 696 738 757 871 955 1000 1005 1075 1308 1493 1643 1819 1831 2036 2043 2206 2356
2505 2747 2750 2877 2885 2910 2997

[ps, gutter 1: a long row is misread with no flag]
8 53 54 70 132 158 180 219 222 253 285 312 359 400 533 655 676 679 755 758 812 854 873 916 916 973
998 1008 1067 1105 1181 1184 1188 1199 1216 1240 1244 1265 1292 1314 1337 1380 1405 1419 1463 1501
1545 1629 1694 1707 1710 1721 1749 1836 1842 1844 1854 1930 1955 1957 1959 2066 2085 2111 2128 2167
2210 2229 2229 2232 2283 2344 2349 2406 2428 2428 2465 2481 2490 2554 2555 2576 2645 2683 2715

[ps, gutter 1: long rows change the names]
375 431 432 611 836 940 1255 1299 1409 1482 2054 2090 2106 2362 2807 2853 2859

[ps, gutter 1: wrong cells with no long rows]
678 1142 1371 1716 1761

[ps, gutter 1: wrong names with no long rows]
25 77 88 130 142 288 302 318 350 364 380 461 484 503 570 571 577 608 612 626 631 632 639 663 695 696
712 715 738 743 757 760 764 768 809 810 818 841 849 862 871 905 924 929 937 945 950 955 960 966 979
1000 1005 1010 1012 1016 1052 1075 1079 1091 1099 1201 1231 1235 1236 1243 1272 1308 1311 1322 1355
1361 1392 1434 1435 1445 1451 1486 1492 1493 1522 1562 1581 1614 1620 1643 1671 1734 1739 1780 1819
1831 1898 1913 1914 1934 1965 1971 1979 2018 2036 2043 2055 2076 2139 2160 2186 2206 2222 2235 2251
2310 2313 2314 2332 2356 2361 2369 2388 2392 2403 2426 2435 2443 2467 2476 2484 2505 2569 2614 2616
2620 2634 2695 2703 2747 2750 2855 2877 2885 2896 2910 2928 2968 2982 2985 2997

[ps, gutter 2: a long row is misread with no flag]
82 180 409 491 557 723 803 1039 1606 1655 1729 1750 2711 2965

[ps, gutter 2: long rows change the names]
143 611 929 940 1060 1826 2090

[ps, gutter 2: wrong names with no long rows]
130 364 570 571 632 696 738 757 871 955 1000 1005 1075 1308 1493 1643 1819 1831 2036 2043 2206 2356
2505 2747 2750 2877 2885 2910 2997

[ragged, gutter 1: a long row is misread with no flag]
21 196 253 332 445 557 566 650 679 725 748 812 822 893 992 1000 1076 1199 1339 1362 1378 1394 1592
1629 1690 1862 2024 2094 2098 2149 2157 2193 2229 2229 2255 2547 2574 2620 2740 2957

[ragged, gutter 1: long rows change other rows' cells]
85 326 585 769 851 1001 1055 1116 1123 1459 1514 1587 1907 1955 1967 2041 2151 2203 2244 2262 2296
2572 2670 2751 2839 2885 2969

[ragged, gutter 1: long rows change the names]
5 46 139 178 250 280 329 359 386 439 460 484 523 685 747 859 973 1128 1129 1139 1142 1191 1219 1304
1316 1363 1382 1452 1501 1659 1660 1702 1746 1849 1961 1989 2095 2183 2352 2368 2460 2559 2694 2717
2798 2868

[ragged, gutter 1: wrong cells with no long rows]
7 164 192 206 236 274 292 338 362 413 419 452 457 462 463 471 492 497 499 500 505 534 544 545 554
555 571 573 586 608 632 633 669 678 683 689 696 727 746 750 779 791 794 797 802 850 862 880 919 931
935 946 954 968 979 984 988 996 1052 1057 1074 1084 1124 1131 1149 1171 1203 1278 1286 1291 1292
1293 1305 1326 1355 1366 1371 1388 1396 1400 1405 1416 1424 1434 1439 1456 1519 1524 1540 1560 1567
1570 1583 1589 1608 1649 1653 1654 1674 1682 1709 1736 1744 1753 1757 1764 1845 1858 1864 1870 1894
1928 1940 1946 1954 1963 1980 1987 1992 1999 2002 2018 2049 2059 2087 2110 2139 2146 2167 2175 2215
2221 2233 2247 2278 2282 2304 2312 2331 2334 2344 2348 2371 2385 2416 2420 2429 2439 2473 2480 2530
2548 2566 2568 2579 2588 2589 2606 2680 2703 2705 2734 2762 2766 2767 2786 2805 2817 2838 2845 2933
2941 2946 2949 2952 2958 2995 2996

[ragged, gutter 1: wrong names with no long rows]
0 2 4 19 20 24 25 27 29 33 43 51 52 54 60 64 67 70 72 73 75 77 81 84 91 93 94 95 103 116 124 127 132
133 134 137 148 155 157 163 171 181 185 193 194 205 208 217 218 219 225 226 234 245 252 255 256 257
261 263 269 283 288 309 310 311 312 313 334 339 340 354 357 376 380 385 392 393 406 408 409 410 418
423 432 434 435 436 454 455 456 464 468 486 489 494 496 501 506 516 535 539 543 549 550 558 561 577
583 588 590 592 599 600 620 625 630 634 636 649 652 653 660 663 671 676 677 681 686 692 693 701 704
707 723 732 733 734 743 744 745 757 761 762 764 766 770 778 786 787 795 799 808 814 819 832 841 842
849 854 855 860 864 867 885 895 896 898 905 906 909 914 916 918 928 932 937 940 950 952 956 961 963
974 978 990 993 995 1002 1003 1005 1008 1020 1024 1025 1036 1037 1038 1041 1050 1058 1062 1072 1077
1081 1083 1091 1093 1096 1097 1101 1106 1109 1122 1135 1153 1155 1161 1163 1170 1190 1195 1200 1213
1216 1218 1224 1226 1230 1239 1244 1250 1253 1254 1258 1262 1266 1268 1273 1280 1294 1297 1303 1311
1322 1330 1337 1343 1351 1354 1357 1361 1365 1379 1384 1386 1403 1409 1411 1415 1418 1426 1435 1437
1443 1444 1446 1450 1451 1458 1460 1461 1466 1469 1473 1487 1492 1493 1496 1503 1506 1507 1510 1512
1515 1522 1535 1543 1548 1549 1553 1561 1562 1563 1566 1568 1573 1577 1581 1585 1595 1598 1599 1605
1606 1615 1618 1623 1626 1628 1631 1635 1642 1644 1647 1648 1655 1656 1664 1665 1667 1670 1687 1698
1705 1716 1719 1730 1735 1739 1760 1763 1772 1774 1780 1782 1786 1788 1794 1796 1797 1802 1803 1811
1813 1815 1817 1819 1821 1825 1828 1833 1841 1867 1879 1882 1883 1884 1888 1889 1896 1900 1901 1906
1908 1909 1910 1919 1921 1926 1929 1934 1965 1972 1973 1978 1997 2007 2008 2021 2026 2028 2033 2036
2037 2054 2064 2070 2077 2080 2083 2085 2090 2091 2097 2102 2105 2109 2112 2116 2121 2123 2125 2131
2132 2133 2141 2150 2159 2160 2161 2164 2168 2184 2191 2195 2198 2206 2212 2213 2214 2216 2218 2219
2226 2242 2249 2251 2252 2254 2267 2268 2274 2277 2290 2293 2294 2306 2310 2314 2319 2338 2341 2342
2343 2347 2353 2355 2357 2359 2369 2372 2377 2379 2380 2394 2415 2425 2433 2447 2450 2452 2453 2454
2461 2462 2469 2470 2471 2472 2478 2486 2493 2495 2498 2510 2514 2516 2517 2523 2550 2554 2555 2558
2562 2569 2573 2583 2585 2596 2601 2603 2607 2611 2616 2626 2634 2635 2638 2639 2641 2659 2671 2684
2689 2700 2704 2711 2712 2723 2726 2731 2732 2744 2745 2746 2747 2748 2754 2755 2756 2759 2760 2763
2768 2773 2777 2783 2788 2795 2797 2806 2822 2823 2827 2840 2842 2847 2849 2851 2853 2861 2871 2875
2877 2878 2891 2893 2894 2901 2906 2907 2910 2912 2928 2930 2944 2948 2962 2968 2970 2972 2975 2988
2997

[ragged, gutter 2: a long row is misread with no flag]
99 196 566 748 1000 1281 1323 1482 2442

[ragged, gutter 2: long rows change other rows' cells]
292 326 571 851 2244 2334

[ragged, gutter 2: long rows change the names]
5 46 139 185 250 322 329 359 413 439 460 503 555 632 642 685 698 859 1142 1165 1290 1304 1363 1382
1403 1451 1452 1660 1702 1849 1900 1926 1961 1989 2110 2254 2348 2405 2465 2607 2694 2717 2761 2868
2946 2964

[ragged, gutter 2: wrong cells with no long rows]
338 419 683 885 988 1203 1278 1305 1424 1570 1649 1705 1864 1894 1928 1992 1999 2059 2221 2247 2385
2447 2583 2680 2762 2763 2958 2975

[ragged, gutter 2: wrong names with no long rows]
0 2 4 19 20 24 25 27 33 43 51 52 54 60 64 67 70 72 73 75 77 81 84 91 93 94 95 103 116 124 127 132
133 134 137 148 155 157 163 171 181 193 194 205 208 217 219 225 226 234 245 255 256 261 263 269 283
288 309 310 311 312 313 334 339 340 354 357 376 380 392 393 406 408 409 410 418 423 432 434 435 436
454 455 456 464 468 486 489 494 496 501 506 516 539 543 549 550 558 561 577 583 588 590 592 599 600
620 625 630 634 636 649 652 653 660 663 671 676 677 681 686 692 693 701 707 723 732 733 734 743 744
745 757 761 764 770 778 786 787 795 799 808 814 819 832 841 842 849 854 855 860 895 896 898 902 905
906 909 914 916 918 928 932 937 940 952 956 961 963 974 978 990 993 995 1002 1003 1005 1008 1020
1024 1025 1036 1037 1038 1041 1058 1062 1072 1077 1081 1083 1093 1096 1097 1106 1109 1122 1135 1153
1155 1161 1163 1170 1190 1213 1216 1218 1224 1230 1244 1250 1254 1258 1262 1266 1268 1273 1297 1303
1311 1322 1337 1343 1354 1357 1365 1379 1384 1386 1409 1411 1415 1418 1426 1435 1437 1443 1444 1446
1450 1458 1461 1462 1466 1469 1473 1492 1493 1503 1506 1507 1510 1515 1522 1535 1543 1548 1549 1553
1561 1563 1566 1577 1581 1585 1595 1598 1599 1605 1606 1618 1623 1626 1628 1631 1635 1642 1644 1647
1648 1655 1656 1664 1665 1667 1670 1687 1698 1716 1719 1730 1735 1739 1760 1763 1772 1774 1780 1782
1788 1794 1796 1797 1802 1803 1811 1813 1815 1817 1819 1821 1825 1828 1833 1841 1867 1879 1882 1883
1884 1888 1889 1896 1901 1906 1908 1910 1919 1921 1929 1934 1965 1972 1973 1978 1997 2008 2021 2026
2028 2033 2036 2037 2054 2064 2070 2077 2080 2083 2085 2090 2091 2097 2105 2109 2112 2116 2121 2123
2125 2131 2132 2133 2141 2150 2159 2160 2161 2164 2168 2184 2191 2195 2198 2206 2212 2213 2214 2216
2218 2226 2242 2249 2251 2252 2267 2268 2274 2290 2293 2294 2306 2314 2319 2338 2341 2342 2347 2353
2355 2357 2359 2369 2372 2377 2379 2380 2394 2415 2425 2433 2450 2452 2453 2454 2461 2469 2470 2471
2472 2478 2486 2495 2498 2510 2514 2516 2517 2523 2550 2554 2555 2558 2562 2573 2585 2596 2601 2603
2611 2616 2626 2634 2635 2638 2641 2659 2671 2684 2689 2700 2704 2711 2712 2723 2726 2731 2732 2744
2745 2746 2747 2748 2754 2755 2756 2759 2760 2768 2773 2777 2783 2788 2795 2797 2806 2822 2823 2827
2840 2842 2847 2849 2851 2853 2861 2871 2875 2877 2878 2894 2901 2906 2907 2910 2912 2928 2930 2944
2948 2962 2968 2970 2988 2997

[report, gutter 1: flagged]
435 513 730 751 1294 1513 1535 1583 1764 1888 2071 2199 2221 2626 2888 2891 2899

[report, gutter 1: split]
516

[report, gutter 1: title_kept]
45 159 221 273 641 667 921 1017 1066 1289 1302 1945 2114 2213 2265 2270 2372 2397 2419 2434 2467
2507 2515 2541 2671 2735 2846 2857 2880 2898

[report, gutter 2: misnamed]
2460

[report, gutter 2: title_kept]
82 221 399 610 904 917 921 1289 1438 1551 1786 1790 2213 2270 2291 2419 2494 2541 2615 2645 2756
2846 2890 2910 2998

[report, gutter 3: misnamed]
2460

[report, gutter 3: title_kept]
37 42 221 537 710 755 756 921 927 1063 1188 1214 1302 1314 1373 1413 1640 2133 2162 2209 2270 2372
2386 2419 2621 2787 2791 2846 2998

[right headings: misread with no flag]
63 69 268 661 901 996 1145 1308 1328 1355 1523 1656 1953 2109 2154 2278 2531 2744 2974

[sentences, gutter 2: not read exactly]
340 1241 1674

[sentences, gutter 3: not read exactly]
340 1241 1674

[signed ledger, gutter 1: a long row changes the others]
564 854 1092 2177 2345 2542

[signed ledger, gutter 1: a long row is misread with no flag]
1 93 729 1098 1146 1177 1213 1984 2011 2602

[signed ledger, gutter 1: misread or flagged]
94 840 1568

[signed ledger, gutter 2: a long row changes the others]
564 597 715 1092 2002

[signed ledger, gutter 2: a long row is misread with no flag]
248

[sparse, gutter 1: a long row is misread with no flag]
132 180 253 285 359 533 655 679 738 755 812 873 916 916 1188 1216 1240 1244 1265 1292 1314 1337 1348
1380 1419 1463 1545 1629 1688 1694 1707 1721 1844 1854 1930 1955 1957 1959 2111 2128 2167 2229 2229
2232 2283 2428 2428 2465 2490 2554 2576 2645 2683 2715

[sparse, gutter 1: long rows change the names]
417 611 836 1052 1242 1255 1299 1482 1553 1981 2054 2055 2106 2235 2284 2362 2369 2561 2582 2729
2853 2859

[sparse, gutter 1: wrong cells with no long rows]
1514 2532

[sparse, gutter 1: wrong names with no long rows]
6 18 25 54 58 59 86 88 93 125 128 155 204 205 223 233 237 245 257 269 281 288 326 329 337 380 382
400 415 496 499 516 542 549 568 569 584 608 614 621 626 634 639 668 683 695 696 706 715 739 757 760
767 773 776 787 794 809 810 824 858 877 899 903 920 924 929 937 938 945 946 960 966 967 972 996 997
1000 1002 1005 1007 1055 1075 1076 1092 1097 1103 1105 1114 1129 1150 1156 1201 1235 1243 1253 1256
1274 1294 1309 1311 1316 1319 1329 1355 1361 1377 1385 1400 1408 1431 1434 1435 1439 1440 1445 1461
1466 1475 1492 1500 1506 1519 1522 1527 1528 1581 1609 1614 1621 1622 1633 1634 1656 1680 1687 1710
1733 1739 1782 1811 1813 1817 1846 1847 1867 1890 1913 1914 1926 1934 1937 1945 1951 1965 1971 1977
1982 2007 2018 2063 2066 2084 2090 2110 2116 2126 2132 2139 2141 2160 2178 2186 2192 2297 2302 2310
2313 2314 2318 2335 2359 2388 2441 2457 2478 2491 2545 2550 2569 2586 2614 2616 2659 2699 2703 2709
2727 2731 2732 2741 2750 2775 2783 2807 2845 2858 2862 2865 2869 2874 2892 2910 2928 2948 2971 2978

[sparse, gutter 2: a long row is misread with no flag]
82 180 409 491 723 1729 2711 2965

[sparse, gutter 2: long rows change the names]
71 738 1242 2090 2562 2807

[sparse, gutter 2: wrong names with no long rows]
59 86 568 696 739 757 760 787 858 877 946 967 1005 1007 1103 1294 1385 1408 1581 1813 1847 1977 2063
2116 2141 2441 2457 2478 2586 2750 2865 2910

[stamp, gutter 2: not read exactly]
1294

[stamp, gutter 3: not read exactly]
1294
