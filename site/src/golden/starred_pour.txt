781383350 {"made":1}
609873684 {"card":{"number":1,"pour":{"pile":[[1327,48],[1267,128],[1183,74],[1083,62],[983,64],[883,64],[783,64],[683,64],[583,64],[483,64],[383,64],[283,64],[183,64],[83,64],[-17,64],[43,144],[139,114],[239,120],[339,121],[439,121],[539,121],[639,121],[739,121],[839,121],[939,121],[1039,120],[1139,119],[1238,117],[1338,104],[1435,82],[1534,68],[1634,65],[1734,65],[1834,65],[1934,65],[2034,65],[2134,65],[2234,65],[2334,65],[2434,65],[2374,145],[2279,114],[2179,119],[2079,120],[1979,120],[1879,120],[1779,120],[1679,120],[1579,121],[1479,128],[1382,148],[1284,169],[1184,174],[1084,174],[984,176],[884,176],[784,176],[844,256],[939,226],[1039,230],[1139,231],[1239,229],[1338,216],[1436,194],[1535,180],[1635,177],[1735,177],[1835,177],[1935,177],[2035,177],[2135,177],[2234,172],[2333,157],[2428,125],[2522,90],[2619,68],[2719,64],[2819,64],[2919,64],[2859,144],[2764,114],[2664,121],[2565,134],[2470,164],[2376,199],[2279,223],[2179,231],[2079,232],[1979,232],[1879,232],[1779,232],[1679,232],[1579,233],[1480,240],[1382,261],[1284,281],[1184,286],[1084,285],[984,283],[885,269],[790,237],[698,199],[600,177],[500,174],[400,174],[460,254],[556,227],[655,245],[749,278],[843,312],[940,335],[1040,342],[1140,343],[1240,341],[1339,328],[1437,306],[1536,291],[1636,289],[1736,289],[1836,289],[1936,289],[2036,289],[2136,288],[2236,284],[2176,364],[2079,337],[1979,343],[1879,344],[1779,344],[1679,344],[1579,345],[1480,352],[1382,373],[1284,393],[1184,398],[1084,397],[1144,477],[1239,446],[1339,438],[1437,418],[1536,403],[1636,401],[1736,401],[1836,401],[1936,401],[2036,397],[1976,477],[1879,449],[1779,455],[1679,456],[1579,456],[1480,464],[1382,484],[1283,501],[1184,491],[1089,457],[1149,537],[1249,547],[1349,547],[1447,528],[1546,515],[1646,513],[1746,513],[1846,508],[1944,489],[2037,452],[2126,406],[2213,357],[2300,307],[2387,258],[2477,215],[2417,295],[2329,342],[2243,394],[2157,444],[2069,492],[1978,533],[1881,559],[1782,567],[1682,568],[1582,568],[1482,575],[1384,595],[1285,608],[1188,583],[1105,527],[1029,463],[943,411],[851,372],[758,336],[663,304],[565,282],[468,260],[374,225],[434,305],[532,324],[629,349],[725,378],[818,415],[912,450],[999,498],[1076,562],[1157,620],[1250,657],[1350,658],[1448,639],[1547,627],[1647,625],[1747,624],[1847,620],[1946,601],[2038,563],[2127,517],[2214,467],[2299,415],[2379,355],[2455,290],[2536,231],[2626,189],[2725,170],[2665,250],[2565,259],[2486,321],[2411,387],[2333,449],[2249,503],[2162,553],[2074,600],[1983,643],[1887,670],[1787,678],[1687,679],[1587,679],[1488,686],[1390,705],[1291,719],[1193,698],[1109,643],[1032,580],[947,527],[856,485],[763,449],[669,416],[729,496],[826,521],[916,564],[1002,615],[1079,679],[1161,736],[1255,770],[1355,769],[1453,750],[1553,739],[1653,737],[1753,736],[1853,731],[1951,711],[2043,672],[2131,626],[2219,577],[2304,525],[2384,465],[2459,399],[2537,336],[2620,281],[2709,235],[2797,188],[2885,140],[2976,98],[3072,72],[3172,65],[3112,145],[3013,132],[2924,177],[2836,225],[2748,272],[2658,316],[2572,367],[2493,428],[2418,494],[2340,557],[2256,611],[2169,660],[2081,708],[1991,752],[1895,780],[1795,789],[1695,790],[1755,870],[1849,836],[1949,822],[2041,785],[2130,738],[2217,689],[2303,639],[2383,579],[2458,512],[2536,449],[2619,394],[2707,347],[2796,301],[2884,253],[2973,208],[3064,167],[3156,128],[3250,93],[3190,173],[3094,202],[3005,246],[2916,292],[2829,341],[2740,387],[2650,431],[2565,483],[2487,546],[2412,612],[2334,675],[2249,727],[2161,776],[2073,824],[1983,866],[2043,946],[2109,871],[2191,814],[2279,766],[2361,709],[2437,644],[2513,579],[2593,519],[2681,471],[2771,427],[2859,380],[2948,334],[3037,289],[3124,239],[3205,181],[3285,121],[3376,79],[3475,65],[3575,64],[3515,144],[3419,116],[3326,153],[3244,211],[3163,269],[3078,322],[2989,368],[2900,413],[2812,461],[2723,506],[2633,550],[2550,606],[2474,671],[2398,736],[2318,796],[2232,846],[2142,889],[2046,919],[2106,999],[2180,932],[2267,883],[2351,829],[2428,765],[2504,699],[2582,637],[2669,588],[2759,545],[2848,499],[2937,453],[3025,407],[3113,358],[3195,301],[3274,240],[3362,193],[3457,161],[3552,130],[3646,96],[3743,72],[3843,65],[3943,65],[4043,65],[3983,145],[3888,114],[3788,119],[3689,134],[3595,168],[3502,203],[3405,227],[3313,268],[3234,329],[3153,388],[3068,440],[2979,486],[2890,532],[2802,578],[2711,621],[2622,666],[2541,725],[2466,791],[2389,855],[2308,913],[2218,957],[2122,983],[2022,972],[1930,934],[1835,900],[1741,868],[1648,831],[1551,804],[1611,884],[1709,905],[1802,943],[1897,974],[1988,1016],[2085,1040],[2184,1025],[2276,988],[2361,934],[2437,870],[2513,804],[2592,743],[2679,694],[2770,652],[2858,606],[2947,559],[3036,513],[3123,464],[3205,406],[3284,346],[3373,300],[3468,270],[3563,238],[3503,318],[3404,334],[3315,380],[3236,440],[3155,499],[3069,550],[2980,596],[2892,643],[2804,690],[2713,733],[2624,777],[2543,836],[2467,902],[2391,966],[2310,1024],[2220,1068],[2123,1094],[2024,1084],[1931,1047],[1837,1013],[1744,976],[1657,926],[1573,872],[1482,832],[1382,824],[1282,830],[1185,806],[1101,751],[1024,687],[940,634],[851,588],[765,538],[682,481],[599,426],[511,378],[428,322],[350,260],[265,207],[171,173],[73,153],[133,233],[233,237],[317,291],[395,354],[476,413],[563,462],[648,515],[730,571],[815,624],[905,668],[991,719],[1068,783],[1150,841],[1242,878],[1342,884],[1442,882],[1538,909],[1624,961],[1708,1014],[1800,1055],[1895,1086],[1986,1127],[2083,1151],[2182,1137],[2276,1101],[2360,1047],[2436,983],[2512,917],[2591,856],[2678,807],[2769,765],[2858,719],[2945,671],[3034,624],[3121,576],[3204,520],[3283,459],[3370,410],[3460,365],[3542,308],[3623,249],[3709,198],[3806,173],[3746,253],[3649,279],[3572,342],[3491,401],[3402,448],[3313,493],[3234,554],[3153,612],[3066,662],[2977,708],[2890,757],[2802,804],[2711,846],[2621,890],[2541,949],[2466,1015],[2389,1080],[2308,1138],[2217,1181],[2120,1205],[2021,1194],[1928,1159],[1988,1239],[2086,1255],[2186,1247],[2279,1211],[2363,1157],[2439,1092],[2515,1027],[2594,966],[2682,917],[2773,875],[2861,829],[2948,780],[3037,733],[3124,685],[3208,630],[3287,569],[3374,520],[3464,475],[3545,417],[3623,354],[3702,293],[3787,241],[3877,196],[3967,154],[4059,114],[3999,194],[3906,231],[3818,279],[3732,329],[3651,388],[3574,451],[3493,511],[3406,559],[3317,605],[3237,665],[3155,722],[3068,772],[2979,818],[2892,867],[2805,915],[2714,957],[2624,1002],[2684,1082],[2753,1009],[2837,954],[2924,905],[3011,856],[3100,810],[3185,758],[3265,697],[3351,646],[3440,600],[3523,546],[3601,483],[3678,419],[3763,367],[3851,319],[3936,266],[4016,206],[4094,143],[4178,89],[4275,66],[4375,64],[4475,65],[4575,65],[4675,65],[4775,65],[4875,65],[4975,65],[5075,65],[5015,145],[4920,113],[4820,119],[4720,120],[4620,120],[4520,120],[4420,120],[4320,119],[4221,129],[4131,174],[4052,235],[3973,296],[3890,351],[3802,399],[3715,448],[3637,511],[3697,591],[3756,510],[3832,445],[3916,390],[3997,332],[4074,268],[4158,214],[4252,182],[4352,176],[4452,177],[4552,177],[4652,177],[4752,177],[4852,174],[4951,162],[5047,133],[5141,98],[5238,73],[5337,65],[5437,65],[5537,65],[5637,65],[5737,65],[5837,65],[5777,145],[5682,114],[5582,119],[5482,120],[5382,120],[5282,122],[5184,138],[5090,172],[4996,206],[4898,225],[4798,230],[4858,310],[4949,268],[5046,244],[5140,210],[5237,184],[5336,177],[5436,177],[5536,177],[5636,173],[5735,157],[5830,125],[5923,90],[6021,69],[5961,149],[5862,160],[5770,201],[5673,225],[5574,231],[5474,232],[5374,232],[5274,235],[5175,253],[5081,287],[4985,316],[4885,318],[4790,287],[4697,250],[4599,231],[4499,230],[4399,229],[4459,309],[4555,282],[4654,298],[4749,328],[4843,362],[4942,376],[5040,358],[5135,324],[5231,297],[5330,288],[5430,288],[5530,288],[5630,285],[5729,270],[5823,235],[5911,188],[5998,138],[6087,93],[6027,173],[5939,221],[5854,273],[5763,314],[5665,337],[5566,343],[5466,345],[5366,344],[5266,348],[5168,368],[5074,402],[4977,429],[4877,427],[4782,397],[4689,361],[4591,339],[4492,323],[4552,403],[4652,401],[4745,438],[4839,472],[4938,488],[5036,471],[5131,438],[5227,409],[5326,399],[5426,400],[5366,480],[5270,452],[5173,477],[5079,512],[4983,540],[4883,540],[4788,510],[4696,471],[4602,436],[4512,393],[4432,333],[4348,278],[4254,246],[4156,270],[4075,329],[3997,391],[3914,447],[3826,494],[3733,532],[3793,612],[3864,541],[3945,483],[4025,423],[4104,361],[4187,306],[4287,299],[4374,349],[4453,409],[4538,463],[4629,504],[4722,540],[4816,576],[4913,599],[5013,590],[4953,670],[4858,638],[4762,611],[4668,575],[4575,538],[4488,489],[4408,429],[4325,373],[4227,353],[4136,395],[4057,456],[3977,516],[3889,564],[3793,591],[3693,588],[3593,594],[3501,632],[3408,670],[3319,715],[3239,775],[3299,855],[3360,776],[3441,718],[3533,676],[3629,649],[3729,646],[3828,641],[3922,606],[4006,551],[4083,487],[4165,430],[4263,411],[4354,451],[4435,510],[4519,565],[4609,608],[4703,641],[4796,678],[4895,695],[4989,662],[5070,603],[5154,550],[5247,512],[5344,486],[5284,566],[5185,579],[5102,636],[5023,697],[4933,741],[4833,744],[4738,713],[4644,679],[4552,640],[4467,587],[4386,528],[4301,476],[4202,460],[4119,515],[4043,580],[3961,638],[3872,682],[3774,703],[3674,701],[3575,715],[3482,751],[3388,785],[3292,814],[3197,847],[3102,876],[3009,912],[2921,960],[2833,1008],[2893,1088],[2958,1012],[3042,959],[3136,924],[3231,893],[3326,861],[3421,830],[3515,794],[3609,761],[3709,755],[3809,756],[3904,727],[3990,675],[4067,612],[4149,554],[4244,524],[4339,554],[4421,611],[4504,668],[4593,713],[4687,747],[4780,784],[4877,805],[4975,781],[5058,726],[5140,668],[5224,615],[5310,563],[5391,506],[5474,448],[5566,411],[5665,393],[5605,473],[5505,477],[5425,537],[5344,596],[5259,649],[5174,701],[5092,758],[5011,817],[4919,856],[4819,851],[4725,819],[4631,785],[4539,746],[4455,690],[4374,632],[4286,585],[4186,582],[4104,639],[4028,704],[3945,760],[3854,800],[3755,814],[3655,814],[3557,835],[3464,871],[3524,951],[3599,885],[3696,864],[3796,869],[3893,844],[3980,795],[4058,732],[4139,673],[4232,636],[4329,657],[4411,715],[4492,774],[4580,820],[4674,855],[4767,892],[4864,915],[4963,898],[5048,846],[5130,788],[5213,732],[5299,682],[5381,625],[5462,566],[5547,513],[5635,465],[5722,416],[5807,363],[5890,308],[5970,249],[6047,185],[6128,125],[6217,80],[6157,160],[6073,215],[5998,281],[5920,343],[5837,399],[5753,453],[5666,503],[5578,550],[5492,602],[5411,660],[5330,718],[5244,769],[5160,823],[5079,882],[4995,937],[4902,972],[4802,958],[4709,922],[4615,890],[4523,850],[4441,792],[4360,734],[4269,693],[4170,707],[4230,787],[4326,760],[4406,821],[4485,882],[4573,928],[4667,965],[4760,1001],[4857,1026],[4956,1014],[5042,963],[5123,904],[5206,848],[5292,798],[5375,742],[5456,683],[5540,629],[5627,580],[5714,531],[5800,479],[5884,425],[5964,366],[6038,298],[6110,229],[6183,161],[6267,105],[6361,73],[6301,153],[6208,188],[6136,258],[6066,329],[5992,397],[5914,459],[5832,516],[5747,568],[5659,617],[5572,665],[5487,718],[5406,777],[5324,835],[5238,885],[5154,939],[5073,998],[4989,1052],[4894,1084],[4795,1069],[4702,1032],[4608,998],[4516,959],[4435,900],[4357,837],[4272,785],[4175,762],[4081,796],[3995,848],[3907,895],[3967,975],[4030,897],[4111,839],[4208,812],[4301,848],[4379,910],[4457,973],[4542,1026],[4634,1065],[4727,1101],[4822,1132],[4922,1136],[5014,1095],[5094,1036],[5175,977],[5262,928],[5347,875],[5429,818],[5510,760],[5595,707],[5683,659],[5770,609],[5855,557],[5937,500],[6013,435],[6084,365],[6155,295],[6230,227],[6308,165],[6392,111],[6485,75],[6425,155],[6333,195],[6256,259],[6183,326],[6111,396],[6040,467],[5965,533],[5885,592],[5800,646],[5714,697],[5627,745],[5540,796],[5458,853],[5377,911],[5293,965],[5205,1013],[5123,1070],[5044,1132],[4956,1179],[4857,1193],[4760,1169],[4666,1134],[4573,1097],[4485,1049],[4406,989],[4328,926],[4239,881],[4139,879],[4047,918],[3952,950],[4012,1030],[4084,960],[4177,923],[4273,948],[4354,1007],[4433,1069],[4516,1124],[4607,1166],[4701,1200],[4794,1236],[4893,1251],[4989,1223],[5070,1165],[5152,1107],[5237,1055],[5323,1003],[5405,946],[5485,886],[5570,833],[5658,785],[5745,737],[5831,685],[5913,629],[5992,567],[6064,497],[6135,427],[6207,358],[6282,291],[6358,227],[6438,167],[6523,114],[6616,76],[6556,156],[6464,197],[6387,260],[6310,324],[6234,389],[6162,458],[6091,529],[6019,599],[5942,663],[5861,721],[5776,774],[5689,823],[5601,870],[5515,921],[5435,981],[5354,1039],[5268,1092],[5182,1143],[5101,1200],[5021,1261],[4929,1300],[4829,1300],[4733,1271],[4639,1236],[4547,1198],[4462,1145],[4383,1084],[4303,1024],[4214,978],[4115,988],[4018,1015],[3920,999],[3827,961],[3732,931],[3632,919],[3532,927],[3432,927],[3332,928],[3235,950],[3139,978],[3044,1010],[2950,1043],[2852,1066],[2752,1068],[2652,1064],[2554,1083],[2469,1135],[2389,1196],[2307,1252],[2216,1294],[2118,1314],[2022,1284],[2082,1364],[2182,1353],[2278,1325],[2362,1272],[2441,1210],[2524,1155],[2618,1120],[2718,1120],[2818,1124],[2917,1109],[3011,1076],[2951,1156],[2852,1169],[2753,1178],[2653,1175],[2555,1194],[2469,1247],[2390,1308],[2308,1365],[2215,1403],[2115,1404],[2033,1348],[1964,1275],[1894,1204],[1818,1139],[1733,1086],[1649,1031],[1565,979],[1472,941],[1372,936],[1272,940],[1176,913],[1092,858],[1015,795],[931,740],[842,695],[756,643],[673,587],[589,533],[501,485],[419,429],[342,364],[259,309],[170,262],[82,215],[1,157],[-82,101],[-177,70],[-117,150],[-26,191],[54,251],[140,302],[230,346],[314,400],[391,464],[471,523],[559,572],[644,624],[727,680],[812,733],[901,778],[987,829],[1064,894],[1146,951],[1238,988],[1338,995],[1438,992],[1535,1018],[1620,1070],[1704,1124],[1791,1174],[1870,1235],[1938,1308],[2008,1380],[2086,1443],[2183,1463],[2280,1436],[2364,1383],[2443,1321],[2526,1265],[2620,1232],[2560,1312],[2468,1351],[2393,1417],[2311,1475],[2219,1513],[2119,1516],[2035,1462],[1966,1390],[1896,1318],[1820,1253],[1735,1200],[1651,1145],[1567,1092],[1475,1053],[1375,1046],[1275,1051],[1178,1026],[1094,972],[1016,909],[932,855],[844,808],[759,756],[676,699],[591,646],[503,600],[420,543],[344,479],[262,421],[174,374],[85,328],[5,268],[-70,202],[-151,144],[-240,98],[-337,72],[-277,152],[-179,173],[-101,235],[-25,301],[53,363],[140,412],[230,457],[313,512],[390,576],[470,636],[558,684],[644,735],[727,790],[811,844],[900,890],[986,942],[1062,1006],[1145,1062],[1238,1099],[1338,1106],[1438,1103],[1534,1129],[1620,1181],[1703,1236],[1790,1285],[1869,1347],[1937,1420],[2007,1492],[2085,1554],[2183,1574],[2280,1549],[2364,1495],[2439,1429],[2514,1363],[2594,1303],[2684,1259],[2782,1239],[2722,1319],[2623,1333],[2543,1393],[2469,1461],[2395,1527],[2314,1586],[2221,1623],[2121,1628],[2036,1575],[1966,1503],[1896,1432],[1821,1366],[1736,1314],[1652,1258],[1568,1204],[1477,1164],[1377,1157],[1277,1161],[1180,1139],[1095,1086],[1017,1023],[933,969],[845,921],[761,868],[678,811],[593,759],[504,713],[421,657],[345,592],[264,534],[176,486],[87,441],[6,382],[-70,317],[-148,254],[-228,195],[-313,141],[-401,95],[-341,175],[-255,225],[-176,286],[-99,350],[-24,416],[56,476],[144,525],[233,569],[315,626],[392,691],[472,750],[560,797],[647,847],[730,903],[814,958],[902,1005],[987,1057],[1064,1121],[1148,1176],[1241,1211],[1341,1216],[1441,1214],[1537,1242],[1622,1295],[1705,1351],[1792,1400],[1871,1461],[1939,1535],[2009,1606],[2089,1667],[2187,1685],[2284,1659],[2368,1605],[2442,1539],[2517,1472],[2595,1410],[2678,1354],[2765,1304],[2852,1254],[2933,1196],[3012,1134],[3092,1074],[3179,1026],[3274,993],[3214,1073],[3119,1106],[3041,1167],[2963,1230],[2882,1289],[2797,1341],[2710,1391],[2625,1443],[2545,1504],[2471,1571],[2396,1638],[2316,1697],[2223,1734],[2123,1739],[2037,1688],[1967,1617],[1897,1545],[1821,1480],[1736,1427],[1653,1371],[1570,1317],[1478,1275],[1379,1267],[1279,1272],[1181,1251],[1095,1200],[1017,1137],[934,1082],[846,1033],[762,980],[679,923],[594,871],[504,827],[422,771],[346,705],[266,646],[178,597],[88,553],[6,496],[-69,431],[-146,366],[-223,303],[-300,239],[-375,173],[-456,115],[-549,76],[-489,156],[-401,204],[-327,272],[-250,335],[-173,399],[-97,464],[-22,531],[58,590],[147,637],[236,682],[317,740],[393,805],[473,865],[562,911],[649,960],[732,1016],[816,1070],[903,1119],[988,1172],[1065,1235],[1150,1290],[1244,1322],[1344,1326],[1444,1326],[1539,1355],[1624,1409],[1707,1464],[1794,1514],[1873,1576],[1940,1650],[2011,1720],[2092,1779],[2190,1795],[2287,1770],[2371,1716],[2445,1648],[2520,1582],[2598,1520],[2681,1465],[2768,1415],[2854,1364],[2936,1306],[3014,1244],[3092,1182],[3172,1122],[3253,1063],[3341,1015],[3438,990],[3378,1070],[3280,1092],[3202,1154],[3122,1215],[3044,1276],[2966,1339],[2885,1398],[2800,1451],[2713,1501],[2629,1554],[2549,1613],[2474,1680],[2400,1747],[2320,1808],[2227,1844],[2127,1850],[2040,1802],[1969,1731],[1899,1660],[1823,1594],[1739,1541],[1656,1485],[1572,1430],[1482,1387],[1382,1377],[1283,1382],[1184,1364],[1097,1315],[1019,1252],[936,1197],[849,1147],[765,1093],[683,1036],[597,985],[507,942],[424,886],[349,820],[269,759],[183,709],[92,667],[9,611],[-67,546],[-142,481],[-220,417],[-297,353],[-370,285],[-443,216],[-519,152],[-604,100],[-700,69],[-640,149],[-545,181],[-470,247],[-398,317],[-325,385],[-248,449],[-171,512],[-95,578],[-21,645],[60,703],[149,749],[238,794],[319,853],[394,919],[475,978],[564,1024],[651,1073],[734,1128],[818,1183],[905,1232],[989,1286],[1066,1350],[1151,1403],[1246,1434],[1346,1437],[1446,1437],[1541,1468],[1625,1522],[1709,1577],[1795,1628],[1873,1690],[1941,1764],[2013,1833],[2094,1891],[2193,1906],[2290,1881],[2374,1826],[2447,1759],[2522,1692],[2600,1630],[2684,1575],[2771,1526],[2856,1474],[2937,1415],[3016,1354],[3095,1293],[3175,1233],[3253,1169],[3333,1109],[3417,1056],[3507,1013],[3447,1093],[3359,1139],[3281,1202],[3204,1266],[3125,1326],[3045,1387],[2967,1449],[2886,1509],[2802,1562],[2715,1612],[2630,1665],[2550,1724],[2476,1791],[2402,1859],[2322,1919],[2229,1955],[2129,1962],[2041,1914],[1969,1844],[1899,1773],[1823,1708],[1739,1654],[1656,1597],[1573,1542],[1483,1499],[1543,1579],[1630,1629],[1710,1688],[1795,1742],[1873,1803],[1941,1877],[2013,1946],[2095,2003],[2194,2017],[2291,1993],[2375,1938],[2448,1870],[2523,1803],[2602,1742],[2685,1687],[2772,1637],[2857,1585],[2938,1526],[3017,1465],[3097,1404],[3177,1345],[3253,1280],[3330,1215],[3407,1152],[3484,1088],[3562,1026],[3655,987],[3754,993],[3848,1029],[3788,1109],[3711,1045],[3611,1046],[3532,1107],[3454,1170],[3377,1233],[3299,1297],[3224,1362],[3145,1424],[3065,1484],[2986,1545],[2906,1606],[2823,1661],[2737,1713],[2652,1765],[2570,1822],[2493,1886],[2553,1966],[2608,1882],[2678,1811],[2761,1755],[2846,1703],[2928,1646],[3008,1585],[3087,1523],[3167,1464],[3244,1400],[3321,1336],[3398,1272],[3474,1208],[3552,1145],[3641,1099],[3739,1081],[3839,1085],[3939,1086],[4038,1071],[3978,1151],[3879,1134],[3779,1137],[3679,1140],[3586,1176],[3508,1238],[3431,1302],[3353,1365],[3277,1429],[3200,1493],[3260,1573],[3312,1488],[3376,1412],[3450,1343],[3526,1279],[3609,1223],[3704,1191],[3804,1191],[3904,1185],[3998,1154],[4078,1093],[4018,1173],[3932,1224],[3834,1246],[3734,1247],[3636,1265],[3551,1318],[3472,1379],[3393,1440],[3310,1496],[3222,1543],[3128,1578],[3040,1625],[2958,1683],[2876,1740],[2790,1791],[2850,1871],[2909,1791],[2982,1722],[3064,1665],[3156,1625],[3248,1587],[3335,1537],[3416,1479],[3494,1416],[3571,1353],[3663,1313],[3763,1303],[3863,1300],[3957,1269],[4032,1202],[4102,1130],[4176,1064],[4276,1063],[4357,1122],[4297,1202],[4230,1128],[4133,1153],[4067,1227],[3994,1296],[3906,1345],[3807,1357],[3707,1355],[3611,1381],[3532,1443],[3454,1506],[3375,1566],[3290,1620],[3200,1663],[3260,1743],[3325,1667],[3401,1602],[3479,1539],[3557,1477],[3646,1431],[3744,1415],[3844,1413],[3942,1389],[4021,1328],[4088,1254],[4159,1184],[4254,1151],[4351,1176],[4443,1215],[4535,1253],[4475,1333],[4404,1263],[4317,1214],[4218,1199],[4140,1260],[4072,1335],[4001,1404],[3914,1454],[3815,1467],[3715,1468],[3618,1492],[3537,1551],[3459,1613],[3377,1670],[3286,1712],[3187,1723],[3087,1720],[2996,1762],[2912,1816],[2972,1896],[3036,1819],[3126,1777],[3226,1777],[3324,1756],[3410,1704],[3489,1643],[3567,1580],[3657,1539],[3597,1619],[3515,1675],[3438,1739],[3355,1794],[3261,1828],[3161,1830],[3061,1835],[2965,1863],[2865,1875],[2766,1865],[2667,1876],[2572,1910],[2481,1951],[2541,2031],[2612,1961],[2704,1921],[2804,1919],[2903,1933],[2999,1907],[3095,1878],[3195,1887],[3294,1879],[3384,1834],[3463,1773],[3534,1703],[3608,1635],[3687,1574],[3780,1537],[3878,1521],[3973,1487],[4043,1416],[4112,1344],[4186,1277],[4285,1260],[4225,1340],[4130,1373],[4067,1451],[3995,1520],[3907,1567],[3808,1583],[3713,1612],[3631,1669],[3559,1739],[3486,1808],[3409,1871],[3324,1923],[3226,1943],[3126,1937],[3028,1957],[2932,1984],[2832,1982],[2732,1975],[2633,1990],[2534,2003],[2435,2017],[2338,2043],[2241,2068],[2142,2075],[2051,2033],[1977,1966],[1907,1894],[1832,1828],[1749,1772],[1669,1712],[1594,1647],[1519,1580],[1434,1527],[1338,1502],[1238,1490],[1144,1456],[1061,1400],[981,1341],[897,1286],[811,1235],[730,1177],[645,1123],[556,1078],[468,1030],[389,970],[314,903],[233,845],[142,803],[54,755],[-26,695],[-101,629],[-176,563],[-254,501],[-330,436],[-403,367],[-473,296],[-549,231],[-630,173],[-716,122],[-808,81],[-748,161],[-657,203],[-577,263],[-501,329],[-430,399],[-358,467],[-282,533],[-204,596],[-129,661],[-55,728],[24,790],[110,841],[202,881],[286,934],[359,1003],[438,1065],[524,1116],[614,1160],[699,1212],[779,1271],[865,1323],[950,1376],[1031,1435],[1112,1493],[1202,1536],[1301,1550],[1401,1562],[1489,1609],[1563,1676],[1638,1743],[1717,1803],[1800,1859],[1879,1921],[1946,1994],[2019,2063],[2103,2117],[2202,2130],[2300,2108],[2395,2078],[2494,2060],[2593,2052],[2691,2030],[2791,2030],[2890,2045],[2987,2023],[3083,1995],[3183,1998],[3283,1994],[3374,1953],[3454,1892],[3527,1823],[3599,1754],[3677,1691],[3769,1652],[3867,1634],[3963,1605],[4035,1536],[4100,1461],[4165,1384],[4250,1331],[4348,1312],[4288,1392],[4188,1405],[4127,1484],[4066,1563],[3994,1633],[3906,1678],[3807,1693],[3712,1724],[3630,1782],[3558,1852],[3486,1921],[3409,1984],[3323,2035],[3224,2054],[3125,2048],[3027,2069],[2931,2097],[2831,2093],[2891,2173],[2981,2132],[3078,2107],[3178,2109],[3278,2106],[3370,2067],[3451,2008],[3524,1939],[3596,1870],[3673,1807],[3764,1765],[3862,1745],[3959,1719],[4033,1652],[4098,1576],[4160,1497],[4235,1432],[4321,1380],[4413,1342],[4510,1318],[4450,1398],[4351,1412],[4265,1463],[4189,1528],[4125,1605],[4062,1683],[3988,1750],[3897,1792],[3798,1806],[3704,1839],[3624,1899],[3553,1969],[3480,2038],[3540,2118],[3589,2030],[3651,1952],[3732,1894],[3827,1861],[3925,1842],[4011,1792],[4076,1716],[4139,1638],[4208,1566],[4288,1505],[4374,1454],[4460,1404],[4548,1356],[4643,1326],[4743,1335],[4840,1358],[4940,1354],[5030,1309],[5111,1251],[5192,1192],[5278,1142],[5362,1087],[5444,1030],[5527,974],[5613,923],[5700,874],[5786,823],[5870,769],[5952,711],[6027,646],[6099,576],[6169,505],[6244,438],[6319,373],[6395,308],[6471,242],[6549,180],[6632,124],[6723,83],[6663,163],[6575,210],[6499,275],[6423,340],[6347,405],[6271,469],[6197,537],[6126,607],[6055,678],[5980,744],[5900,804],[5817,859],[5732,912],[5644,961],[5557,1011],[5474,1065],[5392,1123],[5309,1179],[5222,1228],[5140,1286],[5060,1345],[4973,1395],[4876,1417],[4777,1400],[4680,1378],[4581,1394],[4493,1442],[4406,1491],[4319,1539],[4234,1593],[4167,1667],[4103,1744],[4040,1822],[3959,1880],[3863,1910],[3765,1930],[3675,1972],[3591,2027],[3508,2083],[3417,2123],[3322,2156],[3223,2167],[3123,2159],[3025,2177],[2925,2188],[2833,2150],[2741,2111],[2641,2104],[2541,2114],[2442,2128],[2346,2153],[2249,2179],[2149,2187],[2057,2150],[1982,2083],[1912,2012],[1837,1945],[1755,1888],[1675,1828],[1599,1763],[1525,1696],[1440,1643],[1344,1615],[1245,1602],[1150,1571],[1067,1516],[986,1456],[903,1402],[816,1351],[734,1294],[651,1239],[563,1192],[474,1145],[393,1086],[319,1019],[238,961],[148,917],[60,870],[-21,811],[-97,746],[-172,679],[-249,616],[-326,552],[-399,484],[-470,413],[-544,346],[-622,283],[-701,222],[-778,158],[-862,105],[-957,73],[-897,153],[-804,190],[-729,255],[-649,316],[-571,379],[-497,446],[-426,516],[-352,584],[-276,649],[-199,712],[-124,779],[-49,845],[30,905],[117,955],[208,997],[291,1053],[364,1121],[444,1181],[531,1230],[620,1276],[704,1330],[786,1388],[872,1439],[957,1492],[1037,1551],[1119,1608],[1210,1650],[1309,1664],[1408,1679],[1495,1728],[1569,1795],[1645,1861],[1725,1920],[1807,1977],[1884,2041],[1953,2114],[2027,2181],[2113,2232],[2053,2312],[1998,2229],[1935,2150],[1863,2081],[1785,2019],[1703,1962],[1625,1898],[1551,1832],[1469,1774],[1378,1733],[1279,1717],[1181,1697],[1094,1649],[1016,1586],[932,1531],[845,1482],[762,1427],[679,1370],[594,1317],[505,1273],[420,1221],[345,1155],[265,1094],[179,1042],[90,998],[6,944],[-71,880],[-147,814],[-223,750],[-300,686],[-375,619],[-446,549],[-519,481],[-595,416],[-674,355],[-751,291],[-827,226],[-905,163],[-989,109],[-1083,75],[-1023,155],[-931,193],[-854,258],[-779,324],[-702,388],[-622,448],[-545,512],[-473,581],[-401,651],[-328,718],[-251,782],[-174,847],[-99,913],[-24,978],[58,1035],[147,1081],[235,1129],[315,1189],[391,1254],[473,1311],[562,1357],[649,1407],[731,1463],[815,1518],[902,1568],[986,1621],[1064,1684],[1149,1737],[1244,1768],[1343,1781],[1439,1811],[1521,1867],[1597,1932],[1673,1997],[1756,2053],[1837,2112],[1912,2178],[1985,2246],[2074,2292],[2173,2275],[2266,2238],[2360,2204],[2457,2181],[2557,2169],[2656,2158],[2755,2173],[2845,2217],[2941,2243],[2881,2323],[2808,2255],[2718,2211],[2618,2216],[2519,2226],[2420,2242],[2324,2272],[2231,2308],[2138,2345],[2038,2336],[1959,2275],[1885,2209],[1807,2145],[1724,2090],[1645,2029],[1570,1963],[1492,1900],[1406,1849],[1308,1829],[1208,1818],[1117,1777],[1037,1716],[955,1660],[869,1608],[785,1555],[703,1497],[620,1441],[530,1398],[443,1349],[365,1286],[288,1223],[206,1166],[115,1123],[29,1073],[-50,1011],[-126,946],[-201,880],[-278,816],[-354,751],[-426,682],[-498,612],[-572,545],[-651,484],[-729,422],[-805,356],[-879,289],[-956,225],[-1036,165],[-1121,113],[-1214,76],[-1154,156],[-1062,196],[-984,258],[-907,322],[-833,388],[-757,454],[-679,517],[-600,578],[-524,643],[-453,713],[-380,782],[-306,848],[-228,912],[-153,978],[-78,1044],[0,1107],[83,1161],[174,1203],[259,1256],[336,1320],[413,1383],[498,1437],[589,1478],[673,1532],[754,1591],[839,1644],[924,1696],[1007,1752],[1086,1813],[1174,1861],[1272,1882],[1371,1895],[1462,1936],[1541,1997],[1617,2062],[1696,2124],[1780,2179],[1858,2241],[1931,2309],[2009,2372],[2102,2407],[2197,2375],[2290,2339],[2385,2306],[2483,2286],[2582,2276],[2682,2263],[2779,2285],[2875,2315],[2970,2286],[3059,2240],[3157,2222],[3257,2222],[3356,2202],[3450,2169],[3538,2121],[3620,2064],[3705,2011],[3797,1974],[3896,1960],[3991,1929],[4057,1853],[4120,1775],[4185,1699],[4262,1635],[4347,1583],[4434,1533],[4520,1484],[4611,1442],[4551,1522],[4461,1566],[4376,1618],[4290,1669],[4209,1727],[4145,1804],[4082,1882],[4015,1956],[3928,2005],[3830,2025],[3734,2053],[3647,2103],[3565,2160],[3478,2210],[3385,2247],[3289,2274],[3189,2277],[3089,2278],[3001,2326],[2912,2371],[2814,2351],[2718,2322],[2778,2402],[2877,2419],[2974,2397],[3063,2351],[3162,2334],[3262,2333],[3360,2313],[3454,2279],[3541,2230],[3624,2174],[3709,2122],[3802,2085],[3901,2071],[3996,2039],[4060,1962],[4123,1884],[4188,1809],[4265,1745],[4349,1691],[4433,1637],[4513,1577],[4590,1513],[4677,1463],[4617,1543],[4540,1606],[4462,1670],[4380,1726],[4294,1778],[4212,1835],[4148,1912],[4086,1990],[4019,2065],[3933,2115],[3835,2136],[3739,2164],[3652,2212],[3569,2268],[3483,2320],[3390,2357],[3294,2385],[3194,2388],[3094,2387],[3007,2436],[2916,2478],[2822,2445],[2738,2391],[2644,2355],[2545,2342],[2446,2350],[2506,2430],[2599,2394],[2696,2417],[2778,2475],[2865,2523],[2965,2514],[3054,2469],[3152,2446],[3252,2445],[3192,2525],[3096,2497],[3009,2547],[2918,2587],[2823,2557],[2738,2504],[2646,2464],[2550,2434],[2454,2408],[2354,2398],[2256,2416],[2162,2449],[2062,2457],[1977,2405],[1903,2337],[1828,2271],[1745,2216],[1664,2156],[1588,2092],[1513,2026],[1429,1972],[1332,1945],[1233,1934],[1138,1901],[1056,1845],[975,1786],[891,1732],[805,1680],[724,1622],[640,1567],[551,1521],[463,1474],[383,1415],[308,1349],[227,1289],[137,1245],[49,1198],[-31,1139],[-107,1074],[-182,1007],[-259,944],[-335,879],[-409,811],[-480,741],[-554,674],[-632,611],[-710,549],[-786,484],[-861,418],[-937,353],[-1014,289],[-1091,225],[-1169,162],[-1254,110],[-1349,77],[-1289,157],[-1196,193],[-1118,257],[-1042,321],[-965,385],[-889,451],[-814,517],[-738,582],[-660,644],[-582,706],[-507,772],[-436,843],[-362,911],[-287,976],[-210,1040],[-135,1106],[-60,1172],[20,1233],[106,1284],[197,1325],[280,1381],[354,1448],[433,1509],[519,1559],[609,1603],[693,1658],[774,1716],[860,1768],[945,1821],[1025,1880],[1107,1938],[1197,1981],[1296,1993],[1395,2007],[1335,2087],[1246,2043],[1149,2017],[1065,1963],[984,1904],[901,1849],[814,1799],[732,1741],[649,1686],[561,1638],[473,1591],[391,1534],[316,1467],[236,1408],[147,1362],[59,1315],[-23,1257],[-100,1193],[-174,1126],[-251,1063],[-327,998],[-401,931],[-472,860],[-546,793],[-623,729],[-702,667],[-779,603],[-854,537],[-929,472],[-1006,407],[-1082,343],[-1159,279],[-1236,215],[-1315,154],[-1401,102],[-1496,70],[-1436,150],[-1342,184],[-1264,247],[-1187,311],[-1111,376],[-1034,439],[-957,504],[-882,569],[-807,635],[-731,701],[-652,762],[-574,825],[-500,892],[-429,962],[-355,1029],[-279,1094],[-202,1159],[-128,1226],[-52,1291],[29,1350],[115,1400],[205,1444],[288,1500],[362,1567],[442,1627],[529,1676],[618,1722],[702,1777],[783,1835],[869,1886],[954,1939],[1034,1998],[1117,2054],[1210,2090],[1310,2086],[1409,2068],[1349,2148],[1249,2140],[1150,2127],[1065,2075],[984,2016],[900,1961],[814,1911],[732,1854],[649,1797],[562,1748],[474,1702],[391,1646],[315,1580],[235,1521],[147,1473],[59,1426],[-23,1369],[-101,1305],[-175,1239],[-251,1174],[-328,1109],[-402,1043],[-473,972],[-546,904],[-623,841],[-702,779],[-779,715],[-854,648],[-929,583],[-1006,519],[-1083,455],[-1159,390],[-1235,325],[-1312,261],[-1391,200],[-1473,143],[-1562,97],[-1658,71],[-1598,151],[-1501,174],[-1420,233],[-1341,293],[-1264,357],[-1188,422],[-1112,487],[-1035,551],[-958,615],[-882,680],[-808,747],[-732,812],[-652,873],[-575,936],[-501,1003],[-430,1074],[-356,1140],[-280,1205],[-204,1271],[-130,1338],[-53,1402],[28,1460],[115,1510],[204,1556],[286,1613],[361,1679],[442,1738],[529,1786],[618,1833],[701,1889],[782,1947],[868,1998],[953,2051],[1034,2110],[1117,2165],[1212,2197],[1310,2178],[1398,2132],[1494,2104],[1582,2152],[1661,2213],[1744,2269],[1825,2328],[1901,2393],[1973,2463],[2061,2509],[2161,2504],[2256,2472],[2354,2454],[2454,2464],[2550,2491],[2646,2519],[2736,2562],[2822,2614],[2918,2642],[3010,2603],[3097,2553],[3193,2525],[3284,2484],[3371,2434],[3460,2389],[3546,2338],[3629,2282],[3715,2231],[3809,2196],[3907,2181],[4001,2145],[4065,2069],[4128,1991],[4194,1916],[4271,1852],[4355,1798],[4438,1743],[4515,1678],[4585,1607],[4657,1537],[4745,1490],[4844,1476],[4943,1463],[5033,1419],[5114,1361],[5196,1303],[5282,1253],[5366,1197],[5447,1139],[5530,1083],[5616,1033],[5704,984],[5790,933],[5874,879],[5955,821],[6030,755],[6102,685],[6173,614],[6113,694],[6052,774],[5982,846],[5905,910],[5824,967],[5739,1021],[5652,1069],[5564,1118],[5480,1171],[5399,1230],[5317,1287],[5230,1337],[5148,1394],[5067,1453],[4980,1503],[4884,1529],[4784,1532],[4689,1565],[4617,1633],[4548,1706],[4472,1771],[4391,1829],[4306,1882],[4223,1938],[4158,2014],[4095,2092],[4031,2169],[3947,2222],[3850,2246],[3753,2270],[3664,2316],[3580,2371],[3496,2425],[3406,2469],[3321,2521],[3231,2566],[3136,2597],[3046,2641],[2957,2685],[2857,2688],[2770,2638],[2683,2589],[2588,2556],[2492,2528],[2395,2506],[2295,2512],[2200,2544],[2105,2576],[2010,2547],[1936,2480],[1861,2413],[1782,2352],[1699,2295],[1620,2234],[1535,2182],[1595,2262],[1672,2326],[1753,2384],[1832,2445],[1907,2512],[1980,2580],[2070,2624],[2169,2612],[2264,2581],[2363,2565],[2462,2578],[2559,2605],[2654,2633],[2743,2679],[2830,2729],[2928,2751],[3019,2710],[3107,2663],[3203,2633],[3293,2591],[3380,2541],[3470,2497],[3554,2444],[3637,2387],[3724,2338],[3819,2306],[3917,2290],[4008,2249],[4073,2173],[4135,2094],[4203,2021],[4281,1958],[4364,1903],[4448,1847],[4523,1782],[4594,1711],[4666,1642],[4756,1598],[4855,1586],[4954,1571],[5042,1525],[5124,1467],[5206,1410],[5292,1359],[5375,1303],[5455,1243],[5539,1188],[5626,1139],[5714,1091],[5799,1040],[5883,985],[5962,924],[6032,853],[6096,775],[6154,694],[6215,615],[6278,537],[6348,466],[6422,399],[6497,332],[6571,265],[6646,198],[6726,138],[6813,90],[6753,170],[6671,227],[6598,296],[6525,364],[6449,429],[6374,495],[6303,565],[6238,642],[6179,722],[6120,803],[6057,881],[5988,953],[5912,1018],[5831,1076],[5746,1129],[5658,1177],[5570,1224],[5486,1278],[5406,1338],[5324,1396],[5238,1446],[5154,1502],[5073,1560],[4988,1612],[4891,1639],[4791,1640],[4696,1670],[4624,1739],[4554,1811],[4479,1877],[4398,1935],[4313,1988],[4373,2068],[4433,1988],[4503,1917],[4572,1844],[4644,1775],[4728,1721],[4825,1697],[4925,1690],[5018,1653],[5099,1595],[5180,1536],[5267,1486],[5351,1433],[5432,1375],[5513,1316],[5598,1263],[5687,1216],[5774,1167],[5858,1114],[5939,1055],[6012,987],[6078,911],[6137,831],[6197,751],[6258,672],[6327,599],[6399,530],[6475,464],[6549,397],[6621,328],[6692,257],[6763,187],[6842,126],[6932,82],[7031,65],[7131,65],[7231,65],[7331,65],[7431,65],[7531,65],[7631,65],[7731,65],[7831,65],[7931,65],[8031,65],[8131,65],[8231,65],[8171,145],[8076,114],[7976,119],[7876,120],[7776,121],[7676,121],[7576,121],[7476,121],[7376,121],[7276,121],[7176,120],[7076,120],[6976,126],[6881,156],[6799,214],[6725,281],[6654,352],[6583,421],[6509,489],[6433,554],[6359,621],[6290,694],[6226,771],[6168,852],[6108,932],[6044,1009],[5973,1079],[6033,1159],[6076,1069],[6125,982],[6178,897],[6236,816],[6301,739],[6371,668],[6446,601],[6520,535],[6593,467],[6664,396],[6736,327],[6812,262],[6895,206],[6991,176],[7091,174],[7191,175],[7291,175],[7391,175],[7331,255],[7235,225],[7135,231],[7035,232],[6936,247],[6847,292],[6769,355],[6696,423],[6625,493],[6552,562],[6477,628],[6402,694],[6328,761],[6262,836],[6201,915],[6140,995]],"usual_arch":38,"best_arch":50,"seconds":38,"setup":{"jar":{"height":74,"tilt":0.2},"stiffness":100,"pegs":[{"kind":"pulley","at":{"x":68,"y":82}},{"kind":"peg","at":{"x":80,"y":56}},{"kind":"peg","at":{"x":58,"y":108}}]},"has_changed":false,"outline":{"jar":{"height":74,"tilt":0.2},"strand":[[2489,745],[2483,845],[2478,944],[2472,1044],[2467,1144],[2461,1244],[2454,1344],[2448,1444],[2441,1543],[2433,1643],[2425,1743],[2416,1842],[2407,1942],[2398,2041],[2388,2141],[2379,2241],[2370,2340],[2361,2440],[2352,2539],[2343,2639],[2333,2738],[2324,2838],[2314,2937],[2304,3037],[2294,3136],[2284,3236],[2274,3335],[2264,3435],[2254,3535],[2245,3634],[2236,3734],[2226,3833],[2217,3933],[2207,4032],[2198,4132],[2188,4231],[2177,4331],[2167,4430],[2156,4530],[2146,4629],[2135,4729],[2124,4828],[2113,4927],[2101,5027],[2090,5126],[2078,5225],[2066,5325],[2054,5424],[2041,5523],[2029,5622],[2016,5722],[2004,5821],[1991,5920],[1977,6019],[1964,6118],[1949,6217],[1935,6316],[1920,6415],[1905,6514],[1891,6613],[1879,6712],[1867,6811],[1857,6911],[1847,7010],[1837,7110],[1826,7209],[1812,7308],[1796,7407],[1777,7505],[1757,7603],[1734,7700],[1712,7798],[1690,7896],[1670,7993],[1650,8091],[1632,8190],[1614,8288],[1597,8387],[1581,8485],[1566,8584],[1551,8683],[1537,8782],[1523,8881],[1509,8980],[1495,9079],[1480,9178],[1465,9277],[1450,9376],[1434,9475],[1417,9573],[1401,9672],[1383,9770],[1365,9869],[1347,9967],[1328,10065],[1308,10163],[1289,10261],[1269,10359],[1248,10457],[1227,10555],[1204,10652],[1181,10750],[1158,10847],[1133,10943],[1107,11040],[1081,11137],[1053,11233],[1025,11329],[997,11425],[967,11520],[936,11615],[905,11710],[873,11805],[839,11899],[805,11993],[770,12087],[733,12180],[695,12272],[656,12364],[616,12456],[574,12546],[530,12637],[486,12726],[440,12815],[392,12903],[343,12990],[293,13076],[240,13161],[184,13244],[126,13325],[63,13404],[-4,13477],[-78,13545],[-158,13604],[-246,13652],[-341,13685],[-439,13700],[-539,13695],[-636,13671],[-729,13632],[-816,13584],[-902,13533],[-990,13485],[-1082,13445],[-1178,13417],[-1276,13400],[-1376,13394],[-1476,13394],[-1576,13397],[-1676,13399],[-1776,13397],[-1876,13388],[-1974,13372],[-2071,13347],[-2165,13313],[-2256,13270],[-2342,13221],[-2426,13165],[-2505,13104],[-2580,13039],[-2651,12968],[-2718,12893],[-2778,12814],[-2831,12729],[-2876,12639],[-2912,12546],[-2940,12450],[-2960,12352],[-2975,12253],[-2985,12154],[-2992,12054],[-2997,11954],[-3000,11854],[-3000,11754],[-2999,11654],[-2996,11554],[-2993,11454],[-2990,11354],[-2988,11254],[-2987,11154],[-2987,11054],[-2987,10954],[-2989,10854],[-2991,10754],[-2995,10654],[-3000,10555],[-3006,10455],[-3011,10355],[-3013,10255],[-3012,10155],[-3008,10055],[-3005,9955],[-3005,9855],[-3011,9755],[-3020,9656],[-3031,9556],[-3039,9457],[-3043,9357],[-3042,9257],[-3034,9157],[-2993,9066]]}},"threading":"carnival","is_starred":true,"stamp":{"ms":1803891637818,"id":"70f39368-5ab3-4181-83e6-1b332ec71f9b"}}}
1699427074 {"receipts":[{"stamp":{"ms":1803891637818,"id":"70f39368-5ab3-4181-83e6-1b332ec71f9b"},"is_delete":false},{"stamp":{"ms":1803891645000,"id":"cc6fbdfd-f210-477f-a21f-23fa2c205375"},"is_delete":false}]}