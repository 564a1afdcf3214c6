M 0 0 1 414213562373095049/1000000000000000000
M 0 7/44 4903039/10235104 7/44
V 0 37142455/48007696 32141379/51642448 152780899/284033464
V 0 51/52 1280901/1595900 169608/398975
V 267373/43456928 28768551/43456928 1/16 134771/246928
V 13/424 57/424 409/5392 3/16
V 1/32 7/32 4/37 21/148
V 200909/6312872 1581417/6312872 178873/600584 363909/600584
V 25215269/451201400 252417403/451201400 720057/1092080 1724091/2730200
V 1/16 1380883/5069952 18886553/54079488 9560557/54079488
V 1/16 105/256 1/16 51007/110544
M 1/16 51007/110544 1/16 23/32
V 1/16 134771/246928 8367/57319 42833/114638
V 409/5392 3/16 4427/9984 6181/9984
M 3/32 93/704 3/32 5/32
V 3/32 5/32 3/32 551/704
M 3/32 1281/3520 29848203/60573664 193742281/666310304
M 4/37 21/148 1/4 0
V 1/8 1/8 3763/7040 1841/7040
V 2511/17248 6113/17248 573283743/756696544 47456459/756696544
M 786/4547 7/22 113143/219688 7/22
V 1055705/5709888 203/207 1745153/8901376 6210005/8901376
M 1745153/8901376 6210005/8901376 655/2944 81/2944
M 9919/49408 2433/49408 14551/41548 17031/166192
V 37/180 37/180 1333023/3455936 6042137/38015296
V 1/4 1/4 1/4 9/32
M 1/4 9/32 1/4 9643/9680
V 1/4 7/16 461/1152 677/1152
V 1/4 3/4 657/2048 3/4
M 1/4 391/416 249617301/390338080 226542311/390338080
M 4447/17248 4177/17248 32483/103680 19357/103680
M 9/32 9/32 10293169/35863328 10293169/35863328
M 10293169/35863328 10293169/35863328 11799/18304 11799/18304
M 178873/600584 363909/600584 988389/2807072 7617759/11228288
M 178873/600584 363909/600584 3/4 7/22
M 32483/103680 19357/103680 49513/156848 3/16
V 32483/103680 19357/103680 1/3 1/6
M 49513/156848 3/16 2720687/3113056 1169637/3113056
M 284681/896800 132427/224200 1/2 281/512
M 657/2048 3/4 3/4 3/4
V 6721/20736 21791/207360 3/4 21791/207360
V 18886553/54079488 9560557/54079488 12893899/16899840 219019/5633280
M 14551/41548 17031/166192 203807/309920 65691/309920
M 988389/2807072 7617759/11228288 85625/157696 4177/17248
M 23487/66464 34121/66464 19303991/32138160 13615513/32138160
M 1005629/2770406 12353439/44326496 146595895/300997408 139928145/300997408
V 41/112 3/16 239/288 139/288
M 3/8 3/8 47/64 3/8
M 5917/15560 22419/68464 8159/19360 9/32
V 25/64 25/64 41/64 9/64
V 461/1152 677/1152 235/368 19/23
V 461/1152 677/1152 528463/799648 674545/1599296
V 9/22 17/176 8/9 7/144
V 8159/19360 9/32 21095/36608 3935/36608
V 881/2048 1/2 5285/7748 1/2
M 132115/307032 223763/307032 347/396 28/99
V 203705/465232 9/32 115/224 9/32
M 56550303/125380024 4177/17248 5608855/12430976 3004227/12430976
V 56550303/125380024 4177/17248 944117/1271648 4177/17248
M 5608855/12430976 3004227/12430976 321341/622080 29741/622080
V 83/176 7/44 302531/387984 90643/193992
V 4903039/10235104 7/44 51/55 7/44
M 146595895/300997408 139928145/300997408 21255853/39562656 64125559/118687968
M 29848203/60573664 193742281/666310304 1/2 6113/21120
V 1/2 7/32 4/7 3/16
M 1/2 369/704 1/2 7487/9680
M 1/2 281/512 16673/17440 7749/17440
M 1/2 3682047/4842112 33320909/42052384 7367997/15291776
V 1/2 203/207 61189717/91597500 203/207
M 115/224 9/32 11041369/13192800 9/32
M 113143/219688 7/22 9/11 7/22
V 3763/7040 1841/7040 285767/320896 121997/320896
M 59537/110544 51007/110544 9/16 7/16
V 160318683/285747424 493754549/857242272 15197977/19504896 29448551/58514688
V 9/16 7/16 6974347/11361680 4387333/11361680
M 4/7 3/16 29/46 119/736
M 27833/48565 161/38852 43/55 21/220
V 21095/36608 3935/36608 6131/8624 4177/17248
V 40225321/69692480 7556971/69692480 8639563/14392400 4079221/14392400
V 26871913/46463104 874009/1451972 127/216 127/216
V 937/1600 463/3200 3865/6556 7/44
V 127/216 127/216 4419/6688 8867/18392
M 3865/6556 7/44 348197/503888 536951/1007776
V 198277/333200 218223/523600 51628333/85431640 653204/1525565
V 8639563/14392400 4079221/14392400 12292369/20073240 3/8
V 19303991/32138160 13615513/32138160 15170957/20362752 7560091/20362752
V 33223/55272 51007/110544 8101/12496 647/1562
M 51628333/85431640 653204/1525565 62943361/91280960 48665973/91280960
V 212753/344960 4177/17248 813819/1309792 87493/327448
V 2038861/3298200 1/2 11041369/13192800 9/32
V 813819/1309792 87493/327448 216071/321024 14697/26752
M 32141379/51642448 152780899/284033464 22867165/29820768 14408795/29820768
V 85745/134912 174593/303552 1300619/1309024 544617/1309024
M 249617301/390338080 226542311/390338080 93/128 1/2
M 41/64 9/64 134205/181376 7495/181376
M 8101/12496 647/1562 1235/1544 811/3088
M 15/23 7/46 73/88 29/88
V 720057/1092080 1724091/2730200 5958097/8650400 274651/432520
M 528463/799648 674545/1599296 7113/8128 145/508
M 61189717/91597500 203/207 411029/546480 203/207
V 772/1155 1775/3388 4861/6808 7557/13616
M 125557/186048 37235/372096 43/56 3/56
V 5285/7748 1/2 25/36 1/2
V 114901/164736 3/16 1933273/2525184 126467/280576
M 6131/8624 4177/17248 57/64 27/64
V 400731/549700 400731/549700 120177/147500 3/8
M 47/64 3/8 1167/1232 3/8
V 944117/1271648 4177/17248 15815/17248 4177/17248
V 3/4 21791/207360 3/4 7/44
V 3/4 21791/207360 9847/12960 21791/207360
M 3/4 7/44 3/4 281/287
V 3/4 7/22 3470041/4117100 533379/2058550
M 3/4 1/2 160189/207360 99011/207360
M 529/704 21/704 385/416 9/32
M 573283743/756696544 47456459/756696544 10293169/11575776 0
M 1933273/2525184 126467/280576 740599/953856 469865/953856
M 463853647/605237248 141383601/605237248 277862479/357249024 99237967/357249024
M 43/56 3/56 13/16 3/16
V 160189/207360 99011/207360 275/288 85/288
M 2998913/3863552 4177/17248 2963/3584 3/16
M 277862479/357249024 99237967/357249024 494852175/605237248 261694385/605237248
M 302531/387984 90643/193992 434231/549700 1049799/2198800
V 43/55 21/220 51/55 7/44
V 35550407/45175680 1375039/2823480 127/148 12/37
V 33320909/42052384 7367997/15291776 7502215/9456128 4547175/9456128
V 1280901/1595900 169608/398975 1379/1472 489/1472
M 13/16 3/16 33579/37664 15993/37664
V 120177/147500 3/8 21174689/25237900 6938517/25237900
V 18459189/22406912 20621071/89627648 34963/41856 3571/13952
M 73/88 29/88 39/46 8/23
V 34963/41856 3571/13952 95970937/106049152 43762457/106049152
M 11041369/13192800 9/32 1 389761/3298200
M 6535/7744 2441/7744 1069/1256 3/8
M 1069/1256 3/8 621/712 391/712
V 127/148 12/37 459/508 28/127
V 179/208 3/16 221/256 3/16
M 221/256 3/16 235/256 3/16
V 366235/415896 54313/138632 2619383/2696272 90347833/279064152
M 2542289/2861568 1089103/2861568 1 99/368
M 385/416 9/32 99901559/104473600 34024563/104473600
V 633797/680160 137711/680160 81943/87200 9/32
M 81943/87200 9/32 16673/17440 7749/17440
M 2619383/2696272 90347833/279064152 894191/913440 7/22
V 898963/924160 17977/635360 423277/430672 168897/4306720
M 423277/430672 168897/4306720 1 7019/121440
