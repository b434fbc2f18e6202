# The fresh puzzles, ten to a line, after the chapter and number of the line's first. Each is the
# seed that grows its packing, and the letters of its givens. search.tests chose them.
# Players' links and saves depend on every one, so don't change or move any.
1-1 12:RACF 16:ABCD 28:RBCD 32:ABCD 36:RBDH 40:RACD 52:ABCE 60:RCDK 68:RCEF 72:BCFH
1-11 76:RAEH 84:ABCE 92:BCFJ 108:RACE 112:RACE 120:RBCD 124:RABC 128:RBCG 132:RBFH 140:RACG
1-21 144:RBDK 152:ABCE 160:RABH 164:RBCE 180:RBCE 204:ACEJ 208:RABE 232:RABE 244:ACDL 256:RCDH
1-31 268:RBFH 272:RACF 280:RAEJ 288:RADG 300:RBCF 304:RAEH 328:RBEH 332:RABJ 336:RABE 344:RABE
1-41 348:RFGK 360:RCEH 364:ABCG 376:ABGJ 380:ABCE 384:RACK 388:ABCD 400:RACG 404:ABCE 412:RBEH
1-51 420:RACF 444:RABE 452:RADH 464:RACL 468:REGJ 472:RBDF 500:ABCE 504:RABJ 508:ACEG 512:RACF
1-61 516:RCDH 524:RACD 528:BCFG 536:RACE 540:RABG 544:RCEH 548:ABDJ 556:RBCF 568:RBCD 572:RBFH
1-71 584:RADH 592:RACD 600:RBDL 604:RBCH 624:RBDG 628:ABFJ 636:BCFG 640:RABF 656:RADH 660:BCDF
1-81 664:RABD 676:ABCD 680:RADE 684:RABG 692:RBEJ 700:RABC 712:RBGH 720:RACF 724:ABCD 732:RCFK
1-91 740:ABDG 744:RBCD 748:RBCE 756:ABCD 764:RABJ 768:RABC 772:ABCE 776:RAEJ 784:RCGH 792:RBCG
1-101 824:RBCD 836:BCDG 860:RACG 868:RACF 884:RACE 896:BCDL 900:ABCD 904:RABC 916:RACH 936:RBDH
1-111 940:ABCE 952:RACF 960:RABF 964:RCEJ 976:RABF 988:RBCJ 996:RABE 1000:RACH 1004:RCDJ 1008:RAFJ
1-121 1032:RBCD 1040:RABC 1044:RACE 1088:ABCD 1100:RACG 1108:RACF 1112:RABH 1116:RACH 1124:RACE 1144:RABF
1-131 1156:RABE 1176:RBDJ 1184:RAFH 1196:ABCF 1200:RACE 1204:RABG 1228:RABD 1256:RCDF 1264:RACD 1268:RAFH
1-141 1272:RBCJ 1276:RAFJ 1300:ABCE 1308:RABF 1312:ABCE 1316:RBDG 1340:ABCF 1360:RCEL 1372:RAEG 1380:RBCE
1-151 1384:RBFG 1388:ABCF 1392:ABCF 1420:BCDL 1428:ABCF 1432:ABCE 1440:RBCG 1452:ABCD 1456:RABG 1460:RABF
1-161 1476:RCDK 1484:RACE 1488:RACE 1492:RBFJ 1496:RACD 1504:BCFG 1516:RABC 1520:RABC 1544:ABCE 1548:RABG
1-171 1552:RCEG 1568:RABE 1596:ABCG 1600:RBCH 1604:RCEJ 1612:RBGH 1616:RACE 1624:ABEG 1628:RABD 1632:RBFH
1-181 1636:RBCG 1640:RABC 1644:RBFJ 1648:BCEH 1656:RABJ 1664:RCGJ 1668:RACF 1672:RAEK 1676:RBFH 1680:RBGJ
1-191 1684:RAGJ 1688:RBCD 1704:RABC 1708:ABCD 1712:RACD 1740:RBCH 1752:RABD 1756:ABCD 1760:RAFH 1772:RADG
1-201 1776:RAEF 1788:RABE 1812:RABE 1832:BCEF 1844:RADF 1852:RABD 1864:RACE 1872:ABCJ 1880:RABD 1884:ABDK
1-211 1888:RBCD 1896:RBDG 1900:RAEH 1912:ABDH 1916:RBFL 1932:BCEK 1940:ABCE 1948:RABE 1956:RACL 1960:RABK
1-221 1964:RCDJ 1968:BCFJ 1972:RACJ 1980:RBCD 1984:RABF 1988:RACE 1996:RBCE 2000:RBEK 2008:ABCJ 2020:RACJ
1-231 2024:RABL 2028:RABD 2036:RACG 2052:RABG 2084:RABD 2100:RACK 2104:RABG 2108:RBCD 2112:ACFH 2120:RACE
1-241 2128:RAEH 2136:RAGK 2148:ABCE 2152:ABCJ 2164:BCFG 2168:RABE 2188:ABCD 2196:RBFH 2204:RABD 2224:RABE
1-251 2236:RACK 2252:RABH 2276:BCDH 2284:RACH 2296:RBFH 2300:RBFG 2304:RBCJ 2320:RABD 2328:RABH 2332:RADH
1-261 2352:RABF 2388:RABK 2392:RBFK 2396:RACG 2408:RBCE 2416:RCFK 2420:RADJ 2432:RBEK 2436:RABC 2452:ABCE
1-271 2468:RABJ 2480:RADE 2492:ABFH 2496:RAEJ 2500:RACD 2508:ABCD 2512:RCEG 2516:ABCF 2520:ACEK 2528:ABDH
1-281 2536:RBCH 2540:RBCK 2548:RABE 2576:RABD 2580:RCEG 2584:RADJ 2592:RACG 2604:RABK 2620:RABF 2632:RBDK
1-291 2640:RACD 2664:RBEH 2684:RACH 2696:RABG 2704:RCDH 2712:RAEJ 2728:RBCD 2732:RACL 2744:RCFJ 2748:RACE
1-301 2756:RACF 2760:ABCE 2776:RABF 2784:ABCF 2792:RBCE 2800:RACH 2804:BCDE 2808:RCEK 2820:ABDJ 2828:RACG
1-311 2840:RCDG 2852:ABDK 2856:ABFJ 2860:ABDK 2868:RABE 2876:RACJ 2880:RACD 2884:RABD 2888:RABD 2896:RABG
1-321 2900:ABCE 2920:RABC 2924:RBEF 2932:RACF 2948:RABF 2952:ABCE 2964:ABCF 2972:RACF 2980:RBEH 2984:ACEJ
1-331 2988:RCDH 2992:RABK 2996:RBFG 3000:RBCH 3004:BCEF 3020:ACEJ 3024:RBCD 3028:RCFJ 3032:RCFG 3048:BCDL
1-341 3056:ABCG 3060:RABC 3072:RADH 3080:RABJ 3088:RBDH 3100:RAFH 3108:RABC 3112:ACFG 3120:RBCD 3132:RBCE
1-351 3144:RBGJ 3168:RACK 3172:RBCF 3176:ABCJ 3180:RACF 3184:RBFH 3188:ABFH 3196:ACEG 3208:RABJ 3212:RBEJ
1-361 3220:RACE 3224:RACG 3228:ABCD 3236:RABE 3248:RAFG 3252:RBCE 3272:BCDK 3280:ABDF 3284:ABCE 3292:RBEF
1-371 3296:RAFJ 3300:ABCF 3316:RBCG 3320:RBCE 3324:RABF 3336:RACF 3348:RCEF 3352:RACF 3356:RABH 3368:RABC
1-381 3376:ABDH 3400:RABG 3424:RCEJ 3448:RCDH 3468:RABG 3472:RABG 3476:RACD 3496:RABH 3504:RACD 3508:ABEH
1-391 3524:RBFG 3544:RBCE 3548:RABD 3552:RCDG 3564:BCDL 3580:RBCD 3584:ABCD 3588:RBCK 3592:RCEK 3612:ABCE
1-401 3616:RACF 3620:RACG 3628:RABE 3648:RCHJ 3656:ABHL 3672:RABD 3676:ACEG 3684:ABCD 3704:BCDG 3708:RAEF
1-411 3720:RABD 3728:RBCF 3736:RACE 3744:ABFH 3756:RACJ 3760:RABG 3764:RABE 3768:RACD 3772:RACD 3776:RACF
1-421 3780:RACE 3784:RADF 3788:ABFH 3800:ABCH 3808:RABD 3820:RABC 3824:ABEH 3844:ABCE 3852:RAFG 3856:ABCD
1-431 3860:RBCD 3872:RACJ 3880:RABC 3896:ABDL 3900:RACD 3908:RABF 3912:RABF 3932:RBEJ 3940:RABJ 3952:RABD
1-441 3956:ABCD 3964:RABE 3972:RACJ 3976:RACH 3980:RBCD 3988:RACE 4004:ACFJ 4012:RACJ 4016:RABG 4020:RACF
1-451 4024:RABC 4044:RBCE 4048:ACDJ 4060:RACD 4064:RBCD 4068:RABD 4088:RCDJ 4100:RAEH 4104:RACE 4112:RADH
1-461 4124:RABL 4128:RACE 4132:ABEG 4152:RACD 4156:RACH 4168:RACF 4172:RBCH 4176:RBCG 4184:RABC 4204:RACE
1-471 4208:RACF 4212:RBCE 4224:RBCF 4232:RBDG 4236:RACF 4240:RAEG 4264:BCGL 4272:RABG 4276:RACE 4304:RBCE
1-481 4312:RCFJ 4316:ABEH 4320:RBCG 4340:ACFJ 4348:ABCE 4352:RABH 4360:ABCD 4372:ABEG 4376:RADF 4384:RACF
1-491 4412:RAFJ 4420:RCDF 4424:RBCG 4428:BCEH 4432:RABC 4440:RABG 4444:ABDH 4448:RBCD 4452:RBCF 4476:RACG
1-501 4492:RACE 4508:RBCG 4520:RBFG 4524:RBCJ 4532:RBDF 4548:RBDH 4580:RAFH 4588:RBCF 4596:ACFH 4604:RABF
1-511 4608:RAEG 4636:RACG 4640:RABF 4644:ABEJ 4652:ACDH 4672:RAEJ 4680:RBFG 4684:RBEH 4700:RABF 4704:RABG
1-521 4720:RBDK 4724:ABCD 4728:RBCG 4740:RABC 4744:RBCD 4748:BCDF 4760:RACF 4776:RBDH 4812:RBCK 4816:ACDH
1-531 4820:RABC 4828:RACE 4832:RBCG 4836:RABE 4844:RBEL 4852:RBCF 4856:RABD 4860:RAGJ 4864:RAJK 4868:RBCF
1-541 4880:BCEJ 4896:ACDH 4900:ACDE 4908:RACH 4932:RBDG 4936:RABF 4944:RCFK 4948:RBCF 4964:RACD 4976:RACE
1-551 4988:RABC 5004:ABCG 5024:RBCE 5032:ABCG 5044:RBEF 5048:ACDG 5052:RABJ 5068:RACF 5080:RCFG 5084:RBCG
1-561 5096:RBDH 5100:RBCE 5108:RACF 5116:RACG 5144:RACE 5148:RACE 5152:RABD 5168:RACD 5184:RBDJ 5192:RABG
1-571 5196:RBCJ 5220:RAFH 5224:RACK 5232:RADF 5236:ABCE 5244:RBEG 5248:RCEG 5252:RCEF 5256:RBCE 5264:RCDH
1-581 5272:RABE 5288:RACD 5292:ABDK 5296:RBCG 5300:RBCD 5304:RCFK 5328:RABC 5368:RABD 5372:RADG 5376:RBCG
1-591 5384:RCEK 5424:ABEH 5432:BCDJ 5440:RADJ 5448:RABE 5456:RCDF 5480:RABC 5488:ABEH 5492:RBEJ 5512:RAFJ
1-601 5520:RCDF 5524:ABCG 5528:RABD 5548:RBEG 5552:RABF 5556:RBDH 5560:RBCD 5564:RBFJ 5576:RABG 5596:ABDH
1-611 5608:RBCJ 5616:RACD 5620:ABCE 5624:ABCE 5636:RABG 5644:RCDJ 5656:RACH 5664:RBEJ 5672:RBEG 5676:RABF
1-621 5684:RABJ 5692:RABD 5704:RBEK 5716:RACD 5724:ABCE 5732:RABF 5740:ABCF 5748:RABJ 5756:RBEJ 5760:RACF
1-631 5784:RAFG 5788:RADG 5796:RACF 5804:RACD 5812:ABCD 5820:RADG 5824:RABG 5828:RCDJ 5832:RABC 5836:RABF
1-641 5840:RCEH 5848:RABG 5856:RABG 5860:RABF 5864:ABCD 5876:RABF 5888:RAEF 5896:ADJK 5900:RACD 5904:BCFG
1-651 5908:RADJ 5912:RABD 5920:RABG 5932:RBCF 5940:RBDG 5944:RABD 5956:RACG 5968:RABE 5980:RABF 6000:RACD
1-661 6004:RBGH 6008:RBCF 6016:ACEK 6020:RBDJ 6028:RABD 6036:RABC 6040:ABCD 6044:RBCG 6048:RBDJ 6060:ACDK
1-671 6076:RABC 6084:RBCG 6108:ABCF 6116:RCDH 6120:BCEH 6132:RCEF 6140:RACD 6164:BCFG 6184:RABG 6188:RCEG
1-681 6196:RABE 6204:RACE 6208:RACF 6216:RAEH 6228:ABDH 6232:RAEK 6244:RCFJ 6248:ABCF 6268:RABK 6292:RBDH
1-691 6296:ABCD 6300:RBCF 6308:RABC 6324:RBCD 6384:RACF 6396:RCEH 6400:RFGH 6404:RADH 6408:RABF 6412:RABG
1-701 6428:RADE 6432:ABEH 6452:ABFH 6456:RACF 6460:RACD 6480:RBDG 6500:ABCF 6512:RBCD 6524:RAEH 6532:ABCE
1-711 6544:RABE 6556:RBCD 6560:RAEJ 6584:ACEH 6592:RABC 6596:RBCJ 6616:RACJ 6632:RBFH 6656:RABC 6660:RABF
1-721 6700:RACH 6708:RBCH 6712:RABE 6716:RABD 6720:RACG 6728:ABFJ 6736:RACF 6740:RBCF 6744:RABG 6752:RABC
1-731 6760:RABC 6780:RBEH 6784:RABF 6788:ABCF 6800:RCGH 6828:RAEH 6836:RBCE 6848:ABCF 6860:RABG 6876:RBCD
1-741 6884:RABF 6888:RBCF 6896:RBCE 6900:RCFG 6932:RBCD 6944:RBCF 6952:RACE 6956:RBCD 6968:ACFH 6976:RAEG
1-751 6988:RBFG 6992:RBCD 6996:RAEH 7016:RACF 7024:ABCD 7052:RABD 7068:RABC 7076:RACF 7084:RABE 7096:RABF
1-761 7100:RCDK 7104:ABCE 7120:ABDJ 7128:RACD 7132:RABF 7136:RABC 7140:RBEJ 7144:RABD 7152:RABC 7156:ABCF
1-771 7160:RACE 7188:RBCD 7192:ABCF 7208:RCEG 7212:RACG 7224:RBCE 7228:RBCJ 7244:ACEJ 7252:RACL 7260:RABF
1-781 7264:ACEG 7268:RAEG 7276:RAFH 7284:RCDH 7288:RABE 7304:RABC 7308:RBCF 7332:RABD 7336:RBCH 7344:RACJ
1-791 7380:RBCJ 7384:ACEG 7388:RACD 7396:RABC 7400:RBCF 7412:RCGJ 7432:RBCG 7436:RABF 7464:RCEK 7476:ABCF
1-801 7480:ACEJ 7488:RCFH 7504:RBCG 7516:RADJ 7520:RCEH 7528:RADF 7536:ABDG 7540:RABF 7548:RDGJ 7568:ABCD
1-811 7576:ABCE 7580:ABEF 7584:RACF 7596:RACE 7604:RABE 7612:RABD 7636:RCEG 7648:RADG 7652:RACD 7656:RBCD
1-821 7668:RABF 7700:RBEJ 7704:RBCE 7708:RBCH 7712:ABCE 7716:RAEF 7720:RACE 7736:RBFH 7740:RCGL 7744:RCFG
1-831 7752:RABF 7764:RACK 7788:RBCF 7792:ACDK 7804:RBCD 7816:RABE 7820:RABG 7844:RACK 7852:RACJ 7864:RABD
1-841 7868:RABF 7876:RCDH 7880:RCEK 7888:ACDH 7896:RBCF 7920:RBFH 7932:RBDL 7936:RABC 7948:RBCD 7952:RACG
1-851 7960:RABC 7972:RADL 7980:RACD 7988:RBCF 7992:RADJ 8008:RABE 8016:RACF 8036:RABF 8060:ABCD 8064:RCEH
1-861 8068:RABF 8080:RBEL 8088:ABCE 8104:RAGJ 8112:RACG 8120:RCDE 8132:RACE 8136:RABC 8148:BCDG 8152:RABD
1-871 8160:RCFJ 8168:RABE 8172:ABEJ 8176:RBCK 8184:RBCD 8200:RACD 8204:ABCD 8212:RAEJ 8220:RBCD 8232:RBCD
1-881 8236:BCEJ 8244:ABEK 8248:BCEH 8256:RAEH 8284:RBDH 8288:RBCE 8292:BCFK 8296:RBCG 8300:ABCD 8312:RADH
1-891 8316:RACD 8332:RACG 8336:ABCF 8348:BCDJ 8380:RACE 8404:RABC 8424:RCDH 8428:RABG 8440:RBEK 8452:RABC
1-901 8480:RACG 8500:RCEJ 8508:ABCE 8512:RBCJ 8516:RBDH 8520:RBGL 8532:RBDL 8552:RAFJ 8560:RBHJ 8564:RBCH
1-911 8572:RACJ 8580:RABC 8588:RCEH 8596:RABE 8608:ABCE 8612:RBCG 8616:ABCD 8624:RABH 8628:RBCH 8632:RABJ
1-921 8636:ABGL 8644:ABCE 8656:RCFJ 8680:RBCG 8688:RBCE 8696:RBCK 8700:RBCE 8708:RACJ 8716:RAEG 8724:RBEL
1-931 8728:ACEL 8732:RBCJ 8744:RABG 8752:RABF 8768:RABE 8776:RABD 8796:RACK 8808:RBFJ 8812:RBCK 8816:RABE
1-941 8824:RABC 8836:ACDJ 8844:BCFJ 8848:RBCF 8864:RBDG 8880:RADF 8888:RACD 8892:ABCE 8916:RABE 8932:ABCH
1-951 8936:ABCF 8944:ABCE 8956:RACF 8964:ABCD 8976:CFHK 8992:RABD 9000:RBEG 9004:RCEH 9008:RBCE 9016:RACD
1-961 9020:RADH 9024:RABE 9036:ABCD 9048:RACD 9052:RACD 9056:RBDG 9080:RABJ 9092:RABE 9104:RABE 9112:RBDE
1-971 9124:RACF 9132:ABCD 9156:RBCE 9172:RBEL 9192:BCDG 9240:RACH 9244:RACE 9252:RCFG 9256:RABG 9264:ABCF
1-981 9272:RACH 9292:RABC 9300:RABD 9304:BCFK 9308:ACDH 9312:ABCD 9316:ABCE 9332:RABE 9348:RACD 9376:ACDG
1-991 9384:RADK 9408:RACJ 9416:RCGH 9420:RBEH 9428:ABEJ 9432:RBCF 9444:ABCF 9448:RADK 9452:RBCH
2-1 5:RCE 9:RBF 17:RAC 29:CFJ 53:ABE 73:ACD 101:RBC 181:RCF 209:BCD 257:RBC
2-11 265:RBH 269:RAD 273:RAE 289:REJ 297:ADG 313:RCF 321:RBF 381:REG 393:AEG 401:RCE
2-21 425:AFH 433:RBF 461:AGH 505:RBE 521:RCF 545:RAC 549:RCF 613:RBE 649:RCE 661:ACF
2-31 773:BEH 805:RAE 869:RBG 897:BDG 1021:AEG 1057:ABC 1097:RAD 1109:RAB 1113:RAB 1117:RCE
2-41 1133:RCD 1153:REK 1261:RAG 1265:RAE 1281:RAD 1301:ABE 1321:ABD 1353:RBC 1369:ABE 1377:RCD
2-51 1453:RBD 1581:RDG 1585:REL 1593:RBE 1637:RCD 1657:RAB 1669:RAD 1721:BFH 1785:RAB 1801:RBG
2-61 1849:RAF 1869:RBE 1885:RAE 1897:ABF 1909:BCE 1925:REH 1929:BDL 1957:RAE 1985:BCD 2009:BCG
2-71 2045:RBJ 2049:RAB 2077:RAC 2117:RAC 2133:BEJ 2141:CGJ 2237:BCE 2245:RBG 2261:RBE 2293:RAF
2-81 2309:RCF 2413:RFH 2453:RBC 2469:RCJ 2481:ABC 2497:RAB 2505:AFG 2517:ACF 2529:BDE 2613:RCK
2-91 2657:RDG 2665:RAF 2713:RDF 2725:BCD 2729:RCE 2829:RAD 2837:AEL 2841:RCD 2845:RAC 2957:RBD
2-101 2989:ABG 2997:RCF 3037:ABC 3145:ADH 3265:REH 3277:RAG 3337:RAF 3433:BCD 3441:RCF 3461:RBG
2-111 3477:RBE 3481:AFG 3501:RAB 3509:BCF 3513:RAB 3517:RAC 3521:BDJ 3529:RCE 3561:RBD 3565:RBD
2-121 3585:RFH 3589:RBH 3601:RAG 3617:RCE 3633:RAD 3641:RAC 3793:RBD 3925:RCE 3973:RBC 4125:BCF
2-131 4137:RAG 4145:RCF 4213:RBK 4221:BCD 4265:RAD 4325:RBC 4393:RAG 4425:RAD 4497:RFG 4541:BCG
2-141 4637:RBE 4697:RAD 4721:RAF 4805:BCG 4821:RBE 4949:AGH 5005:BCD 5037:RAE 5105:RAD 5189:ACG
2-151 5253:BCG 5293:RAD 5453:RBL 5497:BCF 5605:ACD 5637:RBC 5653:RCF 5665:ABE 5673:RCD 5681:RFG
2-161 5705:REG 5709:RBE 5733:BDH 5749:RCE 5753:RDH 5777:RAC 5797:RAE 5813:CFH 5849:RBC 5877:RBE
2-171 5893:RBE 5945:RAC 5957:RCJ 5973:RBC 5989:RBF 6005:RBG 6073:RFH 6093:ABD 6121:RBC 6161:ABD
2-181 6217:BCF 6261:BFH 6309:RCE 6393:RBE 6433:RAB 6449:RBF 6461:RCD 6465:CDG 6513:RBE 6529:ACD
2-191 6605:RAC 6609:RAE 6669:ABE 6701:CDJ 6765:ABD 6777:RCG 6817:RCF 6853:RAG 6893:RCF 6921:RAB
2-201 6957:RAD 6969:RAH 6997:ADJ 7173:RBE 7193:ABH 7269:RAF 7293:ABD 7325:RCK 7329:RAC 7349:RCG
2-211 7389:RBG 7425:RAD 7561:RFH 7569:CGJ 7593:RCE 7617:RFH 7629:RGH 7633:RAC 7757:RCF 7761:BEG
2-221 7813:ABH 7873:BCE 7881:RAD 7925:RDK 7973:RAG 8005:RBE 8033:ACH 8041:CEH 8065:RBH 8077:ACD
2-231 8109:ACD 8113:RBC 8165:RAF 8173:RAB 8265:ACD 8273:REJ 8281:RFJ 8289:RBD 8333:RBF 8341:CEJ
2-241 8461:BFJ 8465:RAD 8489:RAB 8521:RCF 8601:RBE 8693:RBD 8745:RAF 8829:ACF 8837:RCH 8865:RCD
2-251 8937:RBF 8953:RBD 8973:RCE 8993:ABE 9005:BCF 9013:RDJ 9037:RBC 9077:RBD 9093:ABE 9101:RAF
2-261 9105:ABD 9109:AEJ 9113:REG 9137:ACF 9153:CFJ 9237:RBE 9305:ACF 9401:RBE 9429:RCG 9445:RBG
2-271 9453:ACF 9477:RBD 9481:RBH 9557:ABD 9573:RAD 9609:RAB 9617:RAB 9633:BDG 9717:RAB 9801:RAB
2-281 9809:RAG 9821:RCE 9825:RBF 9849:RBE 9881:AFJ 9889:REG 9921:BCF 9941:ACG 9945:BCE 9961:RAF
2-291 9977:RBD 10049:RAF 10097:RAC 10173:ABF 10265:RCD 10313:ACF 10437:RCE 10453:REJ 10501:RCH 10521:RBH
2-301 10525:REL 10573:RAE 10637:RBE 10657:ABF 10737:RDK 10741:RCG 10833:RAB 10845:RBE 10901:RBE 11061:BCE
2-311 11177:RCD 11233:RDK 11241:CDG 11249:BFG 11261:BCD 11269:RAD 11289:RCE 11361:BFJ 11373:AEH 11397:RDG
2-321 11433:RBF 11445:RCF 11469:BCK 11473:ABG 11533:RBF 11541:RFG 11593:RBG 11597:BCH 11621:ACE 11641:RAE
2-331 11685:REH 11705:RBF 11721:RGJ 11825:RAB 11873:RJK 11929:RBC 12029:ACE 12033:BDG 12113:RBF 12185:RDH
2-341 12297:REJ 12301:RCG 12309:RAE 12317:RAF 12357:RAF 12373:RAE 12389:RAE 12501:ACF 12577:ABD 12585:AHK
2-351 12609:RAF 12617:RDL 12621:RAB 12629:RBG 12637:ADG 12645:RBD 12845:RAE 12877:RCD 12881:RAD 12977:RBE
2-361 13025:RAD 13065:RDG 13133:RBE 13137:BCE 13153:ACD 13181:RBF 13193:ACE 13229:ABC 13273:RAG 13317:BCD
2-371 13353:RBC 13357:RAE 13369:ACD 13389:CFJ 13409:RAF 13441:BDH 13477:RBD 13537:ACE 13577:RFJ 13605:RCF
2-381 13713:RAH 13821:RCD 13829:RFH 13873:RAE 13929:RAC 13949:BCF 14033:RCE 14093:RAD 14173:RAB 14221:RAB
2-391 14265:RAH 14293:RAE 14353:BCE 14389:RAB 14413:RAB 14417:RDH 14465:RAC 14525:ABD 14537:RBG 14613:BCF
2-401 14617:RAC 14665:RAE 14697:RAB 14717:RFJ 15089:RBD 15093:RAD 15105:RAE 15169:RAB 15209:RBC 15245:RFK
2-411 15273:ABF 15317:RCE 15325:BCF 15409:BCG 15417:RBF 15469:RCD 15509:RBD 15537:REG 15553:RAL 15605:REF
2-421 15621:RAD 15637:RBD 15693:RAE 15721:BCF 15773:ADF 15821:RAB 15841:ACD 15901:RCH 15929:ABE 16077:RCE
2-431 16109:RAD 16113:BFG 16133:RAB 16157:RAB 16205:BCK 16237:RBC 16381:ACE 16393:RCG 16413:ABF 16441:ACD
2-441 16469:RAB 16589:RCE 16629:RBH 16657:RAK 16705:RAD 16709:RBF 16721:RAD 16781:ACF 16801:RFJ 16909:ACG
2-451 17021:RBC 17049:RCE 17081:RCE 17105:CFH 17161:RAC 17169:ABD 17241:RCD 17325:BCE 17361:BCF 17485:RAJ
2-461 17493:RCE 17601:RAE 17661:RAE 17665:RCD 17669:RAE 17701:ACG 17725:RCH 17737:RCH 17745:RCF 17749:BCD
2-471 17837:RBC 17921:RCE 17953:RCE 18037:RAC 18077:RAC 18101:CDG 18181:RAC 18229:RCE 18365:BCG 18417:RBF
2-481 18437:RBF 18593:ACD 18649:ABF 18661:BCF 18713:RAD 18757:RBE 18829:ABC 18841:RBG 18857:RBC 18893:RAH
2-491 18917:RBE 18949:RAC 18953:RBG 19025:RCF 19037:RBD 19073:RCD 19141:ABE 19161:BCG 19205:ABF 19213:RCJ
2-501 19221:RBC 19345:RCG 19553:ABF 19561:ACF 19585:RCD 19609:RBC 19633:BCE 19637:RCF 19709:RBF 19721:BDG
2-511 19757:RAB 19793:RAF 19809:ACF 19825:RCD 19885:ADJ 19889:RCE 19901:AEG 19917:RAB 19945:RCG 19973:RCE
2-521 19993:RAF 20009:RAD 20041:ABD 20057:RBE 20097:RAC 20105:CEF 20141:RDE 20157:RAF 20201:RAF 20413:ACD
2-531 20465:BCD 20481:ABD 20489:RAG 20513:RCG 20601:BCL 20613:RBF 20709:RBC 20745:RCD 20777:REH 20789:RAB
2-541 20837:RBE 20849:RBF 20865:RAB 20913:AEK 20929:RBF 20961:BCE 20965:RCD 20997:BCF 21073:RBF 21109:RBD
2-551 21141:RFG 21177:RBF 21317:BCE 21321:REH 21325:ACF 21349:ACG 21425:RCE 21501:RCD 21537:RBE 21613:RBC
2-561 21633:BGH 21781:RCE 21793:AGJ 21805:ADH 21813:RCG 21817:BCJ 21885:BCD 21925:RCD 21945:RAE 21965:RCE
2-571 21985:ABD 22005:CEJ 22153:RDK 22189:REH 22213:RCH 22217:RCG 22221:RCE 22277:RDK 22305:RBG 22317:RCE
2-581 22453:RCG 22701:RAB 22765:RAE 22909:RBD 23049:RCD 23053:ABL 23077:RAB 23113:ABC 23177:RBC 23241:RCH
2-591 23277:BCE 23349:RBC 23369:RDJ 23433:RAH 23437:RAE 23453:RCD 23465:RCG 23489:RCE 23545:ACD 23737:RFG
2-601 23821:RAB 23833:RAD 23877:RCH 23993:RBC 24037:RDL 24081:RAD 24157:BCD 24165:RAE 24237:ADL 24353:RAD
2-611 24357:RCG 24361:RAC 24409:RCD 24433:RAD 24441:RCD 24449:RBF 24565:RBC 24713:CDJ 24737:CFG 24741:BFK
2-621 24793:RCG 24825:RAC 24849:BCD 24861:RDG 24873:RDG 24889:CEH 24897:RAF 24905:RCF 25045:ACE 25153:RCD
2-631 25185:RBD 25225:RFG 25381:RCH 25393:RAG 25497:CFG 25529:RBC 25569:RCF 25741:BDF 25745:RBJ 25765:RAD
2-641 25781:ACE 25813:RBD 25833:RAB 25837:RBD 25941:RAD 26005:ACG 26041:RAF 26073:RBC 26121:REG 26141:BCF
2-651 26153:RDH 26169:ACD 26241:ABG 26365:RBF 26373:RAB 26397:RDJ 26405:RAD 26409:RCD 26421:RBD 26441:RCE
2-661 26469:RBE 26601:RBG 26625:ABC 26773:RAE 26825:BFG 26833:RAD 26849:RDJ 26889:CEK 26901:RAH 26917:RCF
2-671 27117:RAD 27121:ACD 27197:RAD 27221:BCD 27253:AEH 27329:RBF 27585:ABE 27605:RAE 27709:AEG 27733:RAH
2-681 27749:RBC 27757:REH 27821:RCD 27853:CDK 27929:RCJ 28013:RBD 28057:RCE 28137:RCG 28165:RBE 28349:ABF
2-691 28437:RCD 28457:ACF 28561:RCG 28721:RCF 28801:RAC 28845:RAE 28853:ADG 28857:ABC 28881:RCD 28889:RBF
2-701 28921:RAF 28949:RBC 29237:RAE 29281:CDG 29321:REG 29349:RBF 29453:RCD 29457:ACE 29465:ABD 29477:RBC
2-711 29513:RCD 29665:RBF 29725:RBH 29793:RDH 29805:RBC 29829:RBD 29893:CFG 29901:RDJ 29957:RCE 29973:RCD
2-721 30013:RAC 30137:ABG 30173:RBE 30233:ABC 30421:RAB 30445:RCF 30465:RBH 30485:RBG 30577:RAG 30585:RCD
2-731 30693:RAH 30701:ACD 30773:RCF 30809:ACG 30833:RBD 30885:BCF 30949:RAF 30989:RCD 31017:RAD 31077:RAC
2-741 31105:RAC 31197:RAB 31221:CDH 31357:RAG 31489:RAE 31617:RDH 31637:RBC 31661:BCD 31677:CEH 31801:RAD
2-751 31809:REF 31849:RAD 31881:RAC 31897:RAD 31917:ABF 31921:AEK 31957:RDJ 32037:RCG 32053:RBC 32081:RAC
2-761 32085:ABH 32089:RBD 32197:ACD 32225:RBH 32273:BCD 32289:RBE 32349:RCH 32377:RBD 32405:RAD 32441:RCE
2-771 32525:RCH 32541:RBE 32549:RBE 32589:RBF 32681:RBD 32713:REK 32717:RAB 32785:RAD 32801:RBD 33025:ACE
2-781 33041:RCG 33101:RCJ 33197:BFJ 33205:ACD 33225:RFH 33405:RBH 33429:RBF 33557:ADJ 33617:RAE 33741:RAE
2-791 33789:RAF 33953:RAH 34037:RDH 34197:RAE 34249:RCF 34289:RCH 34389:RBD 34473:AEH 34637:BCE 34673:RCD
2-801 34709:RAD 34717:RCG 34733:RDJ 34765:RDE 34797:RBC 34817:RCF 34825:RFH 35045:RCE 35085:ABC 35117:RDG
2-811 35165:RAF 35169:RAB 35221:REG 35269:RFK 35281:ABF 35301:RAK 35325:RCF 35405:ADK 35425:RCJ 35633:RCD
2-821 35693:RCE 35721:ABE 35921:RCH 36061:RBC 36093:RBG 36173:BCE 36217:BCE 36237:ABD 36257:RBC 36565:RCD
2-831 36593:ABE 36613:BDL 36629:RFH 36785:ADH 36793:RCJ 36797:RAE 36857:AFJ 37005:RDJ 37041:RCE 37069:CEG
2-841 37073:RCD 37117:RAB 37213:RAE 37245:RCD 37421:RAB 37469:RCF 37501:RBD 37569:RAF 37621:RBD 37633:RAF
2-851 37641:RCF 37725:RBF 37733:RBD 37781:RBD 37797:RBD 37829:RBK 37833:ABE 37845:RAF 37877:BCE 37953:RCD
2-861 38001:RDG 38029:RGJ 38101:ACE 38165:ABC 38205:ABE 38241:RBC 38261:BCK 38277:ABD 38513:ABG 38525:RAB
2-871 38565:RAD 38657:BCE 38717:RCG 38765:RAB 38841:RAE 38861:RCE 38909:RAE 38921:RCG 38953:RAF 38973:RAE
2-881 39053:BCD 39181:RCG 39269:RAG 39389:ABD 39457:RBH 39521:RAE 39541:RBF 39593:RCE 39717:BCE 39777:RBC
2-891 39817:RAF 39881:RDL 39885:RAJ 40057:RCG 40061:BCF 40065:RBD 40069:RAJ 40085:RCD 40165:RCE 40221:BCD
2-901 40269:ABD 40273:RAF 40285:RAD 40301:RCG 40389:RCF 40417:ABE 40437:RAF 40457:RCD 40477:RBD 40541:RDK
2-911 40725:BDJ 40741:ACH 40805:RAG 40881:RBE 41005:RDH 41025:RAE 41073:CEL 41093:RCH 41117:ABE 41157:CFG
2-921 41233:CFH 41245:RFK 41277:RAF 41289:RCK 41429:RBE 41449:RAE 41465:ABE 41517:RAF 41565:RBE 41585:BFJ
2-931 41593:CFK 41609:CEG 41625:RAB 41649:ACG 41657:RBG 41689:RAB 41737:RAF 41777:RCG 41813:RCD 41877:ABD
2-941 41897:RAB 41917:ABG 41993:ABE 42085:RAC 42105:BCD 42109:RAD 42233:RBF 42257:RCF 42277:RAE 42325:RBC
2-951 42365:RAH 42381:ACD 42397:RAF 42521:ACK 42609:RAD 42645:ACG 42697:RAD 42729:BDG 42753:ABF 42757:ABG
2-961 42821:CDG 42877:RAC 42897:RAG 42909:RCF 42925:REJ 42957:RBC 42969:RDG 42973:RDH 43013:RCE 43109:RDG
2-971 43137:RDK 43197:CEJ 43213:BCE 43233:RCD 43329:RBD 43401:RCE 43485:RAH 43501:RAC 43513:RCD 43589:ABF
2-981 43733:RCJ 43797:CEG 43809:BCD 43853:RCF 43881:RCE 43893:REG 44001:RAG 44117:ABK 44177:RBF 44221:RCG
2-991 44233:RBG 44241:AFH 44249:RAF 44261:RFH 44333:RAB 44557:RAB 44597:ACE 44649:RDJ 44797:RBD
3-1 18:RBCG 22:ADHK 26:ACHK 30:BFHK 34:CDJK 38:RCDN 62:CDGK 66:BDEG 70:ACGL 74:CEFJ
3-11 90:BEJL 94:ABHJ 98:RBEF 110:AHJKL 114:BEKN 122:ABJP 130:RAGH 134:ABCL 158:BCDH 174:BEFH
3-21 178:AEFH 190:BGHJL 202:ADFQ 222:RFGK 230:ADJK 234:ACDE 238:CEFG 242:ADEK 246:CFGLN 262:ABGK
3-31 278:RACG 298:ABCJ 310:AFHM 314:BCEN 342:BCFL 346:BDEK 350:RCGH 354:AFJL 366:AEHL 370:RABJ
3-41 374:ABGN 378:BGHJK 398:RCDH 406:RBEF 410:BFHKN 418:ABEG 422:RAFG 430:ADEF 442:AEGHK 450:RACG
3-51 454:EFHM 458:AFHN 466:ADEG 482:ADEJ 490:AEFJ 510:RACJ 514:ABFK 522:RFGK 534:ABDG 546:CFKL
3-61 558:BDEJ 562:BCDE 566:ACJK 570:RBDF 590:CEJK 594:REGK 610:ACDE 614:CDFM 622:CHMN 634:CDGH
3-71 638:RACF 654:ACEF 662:CFGH 670:BEKM 674:CDJK 678:DFGM 686:CFHM 706:BCEL 714:ABCK 722:BCDE
3-81 726:AEJKM 734:BCFJ 738:BDFK 754:RBCL 770:ABCH 782:RBDM 790:BFHJ 794:BCEG 806:AFGK 814:ADKM
3-91 818:ADEF 834:BEGP 846:RABM 858:BGLMN 866:CDFH 878:RACK 886:RBDF 890:BCEF 898:ABKL 914:ABCG
3-101 922:BCDP 926:REGJ 930:RCDE 934:AFHJK 938:BCDM 942:AGHJK 950:CEGM 954:DEFH 958:RBFJ 962:BCFJ
3-111 966:DFGH 970:ABKN 974:ACEM 1002:RAGL 1010:ADEH 1014:CHKNP 1018:RBCG 1022:DEGL 1026:BDJN 1034:BDHK
3-121 1038:CDFL 1046:DEJN 1058:DEKNQ 1062:EGJK 1066:CFJN 1074:BEFH 1078:ACFN 1082:BCHL 1086:ADEJ 1094:REFJ
3-131 1102:ACDL 1110:ABDK 1118:CDEF 1126:BCFG 1130:ABEH 1134:BFGHK 1150:RAHK 1154:ADEK 1162:REFN 1178:CEFK
3-141 1186:CDJL 1194:CDFL 1198:AGHKN 1210:RABJ 1218:CKLM 1226:ADNQ 1234:CEKL 1238:BDEJ 1258:ACDH 1274:ADEG
3-151 1278:ABCN 1282:ACDH 1294:AEKN 1310:CDFG 1318:RACG 1326:CDFM 1334:DFHK 1338:ABHJ 1354:AEKN 1370:RCFG
3-161 1382:AGHJK 1390:BDHL 1406:RBHM 1414:RDEG 1430:RAEL 1438:ADGJ 1454:BFGH 1462:AEFM 1470:CEGJ 1474:DEFJ
3-171 1478:CEHK 1494:RBEF 1506:DEFH 1514:AEGL 1522:DEGN 1546:RCDL 1558:CDFJ 1566:DEGJ 1574:BEGM 1590:BDKP
3-181 1594:AEJK 1598:RBDE 1602:ABEL 1606:ADEH 1614:ABHK 1622:RBEL 1638:ACDL 1642:AEFQ 1646:BCEF 1650:BCDM
3-191 1654:RABG 1658:ADEG 1666:ACGL 1670:RCFG 1682:ADHJ 1686:BCDM 1694:CEFJ 1706:RFKN 1710:AHJLN 1714:RCGJ
3-201 1726:DEHM 1746:AEJK 1750:EFGH 1754:BFGK 1758:RACM 1766:RFGJ 1770:DEFL 1778:ADEH 1782:RBLN 1790:ADFK
3-211 1794:CDFH 1802:BGHLP 1814:BFGJ 1818:EFGH 1830:RBCJ 1842:CFKL 1846:BCDF 1850:BCEJ 1854:ACEH 1866:BDGK
3-221 1886:BEHN 1890:ACDE 1894:ABGJ 1906:RCEH 1918:ADKL 1926:BGHJK 1934:ACDE 1938:BEGJK 1946:RABG 1958:ABEM
3-231 1962:ACEJ 1966:RCFH 1990:RCFK 2002:CFHJK 2006:BDKLN 2014:BDHJK 2034:REGM 2042:BHLNP 2054:ADEL 2062:RBEG
3-241 2070:DFGQ 2078:ABGL 2086:ADFH 2090:RBLM 2102:RAFN 2114:BGHLM 2134:ABCL 2142:AGHL 2154:RCEJ 2158:ABFJ
3-251 2170:RADK 2182:RACK 2198:RBEF 2206:ADGL 2210:AEFG 2214:AEJK 2222:RCDL 2242:BCDL 2246:RBEF 2270:AFJM
3-261 2282:RAFL 2290:CEGK 2294:BDFG 2298:RAGJ 2302:CEGN 2306:ABCK 2314:RAFJ 2326:AJKP 2334:RBCH 2374:CDEK
3-271 2386:ACKM 2398:ACEF 2406:BDEF 2418:CDEG 2422:BDEG 2434:ACDJ 2438:RAEF 2450:CFHJL 2454:AFGH 2462:RACH
3-281 2466:RDEM 2470:BCEJ 2474:ADEM 2478:RALQ 2486:BGHLM 2490:BCDH 2494:BDGHK 2498:AHKLN 2502:FGHJ 2506:CDFH
3-291 2510:DEKM 2514:RACG 2526:ACEN 2530:ADEH 2538:CDEL 2542:BDHK 2550:BCFM 2562:BCDF 2566:RCKL 2574:CEHJN
3-301 2578:ABCL 2590:ACLN 2598:ABDN 2602:ACEF 2610:AEGH 2614:RBCJ 2618:BDEN 2630:CDEL 2638:DEFG 2654:BCEF
3-311 2666:RBDG 2678:RAHM 2686:AEGJ 2698:AEFL 2718:RDGM 2738:AEFQ 2742:AFKM 2754:BCHJ 2766:RCHL 2778:RADF
3-321 2782:CFJN 2798:ABDF 2806:BCJL 2826:ADEJ 2830:RDEG 2834:ADGH 2850:BCEH 2854:BDFJ 2866:BCFG 2902:CDHK
3-331 2906:ADEL 2914:RAEF 2922:AFHJ 2942:DEGP 2954:ABDJ 2962:BCDH 2978:ABJK 2990:RBDG 3014:ABEN 3018:BEGK
3-341 3026:ACHP 3034:CDHJ 3050:BDFJ 3054:RABF 3058:CDGLM 3062:CDEF 3082:CKLMN 3098:BCFK 3110:RDEF 3114:BFLQ
3-351 3122:ACEF 3130:ACFL 3134:AEFK 3150:BFHL 3158:ABGN 3162:REJK 3166:AGHJ 3182:ADFJ 3186:AHJK 3190:RDEK
3-361 3194:ABDL 3210:ADFJ 3214:AEFK 3226:BDHM 3246:AELM 3254:RADG 3258:ABCG 3270:BGMN 3282:RFJLM 3302:ABCM
3-371 3318:RBDG 3326:RDGMP 3338:RAHJ 3342:AFKN 3346:BEHK 3362:ADFK 3390:CFJK 3398:RBDN 3402:RAJK 3414:CHJKN
3-381 3430:ACEK 3446:CGJKM 3454:RABG 3458:ABDL 3466:ABDJ 3470:ADEL 3482:RAHP 3494:BDJL 3498:CEFLN 3514:DEGH
3-391 3518:RCHL 3546:RBFN 3602:BCDE 3606:RCEF 3614:ADFM 3626:BEGK 3634:CEFL 3638:RAFJ 3642:ABFH 3646:EFGJ
3-401 3654:RBEF 3662:EFGN 3666:AEHK 3694:RABK 3698:RAHJ 3714:REFH 3722:DEJK 3726:RACK 3734:BCEH 3742:RBEK
3-411 3746:BCDH 3758:ADGN 3762:RBEF 3770:ABCM 3778:BCHK 3790:CEFG 3794:RDEL 3798:DEFJ 3810:RABK 3822:BGHJ
3-421 3842:RCJK 3862:BCEG 3874:CDEF 3882:BCGH 3890:BDEH 3898:RDHL 3910:CDEF 3946:AEJL 3974:RACL 3994:ABDF
3-431 3998:RBEF 4006:ABFH 4014:RABH 4018:DEHJ 4034:RABJ 4038:ADGL 4082:CEGH 4094:RABK 4118:ADFG 4122:ABHK
3-441 4146:CFKM 4186:ACDJ 4214:ABCH 4218:CGHJ 4222:BDEK 4226:BCDN 4234:BDEM 4242:CDFN 4250:DEFH 4254:RDFJ
3-451 4258:AGLM 4278:AGHJK 4282:ACDH 4290:BCEH 4294:BCJK 4298:ACDL 4310:RADL 4314:ADEN 4326:ABCH 4346:ABCK
3-461 4350:RBEG 4358:RCHL 4374:BDGK 4378:AEGKL 4382:BFGJ 4386:CDGJ 4390:BCDE 4394:BCEF 4402:ADFL 4406:BCDJ
3-471 4410:RBCH 4418:BDGK 4426:ABDE 4430:RBDG 4446:BDEKN 4450:RADL 4462:ABCK 4470:RABH 4478:CDFJ 4486:AFGJK
3-481 4502:ABHM 4506:CFJK 4510:CDGH 4514:DFHM 4518:RBEF 4534:BEHK 4546:BEGM 4550:CDFM 4554:CDFH 4558:BDHJK
3-491 4566:BCDJ 4606:RACF 4610:BDEH 4634:CHJL 4646:RFGHN 4650:RBFL 4678:RABG 4690:ACGH 4706:ADLN 4714:CDEH
3-501 4738:RBCH 4742:RCDE 4754:BDEM 4758:ACJK 4766:BEGM 4774:BEGJN 4782:ABKM 4786:CDEHM 4802:FGHK 4806:CDEG
3-511 4810:BCDF 4834:CDEF 4842:ABCG 4858:RAEM 4862:DEGK 4870:REFH 4874:CDEF 4878:RFJK 4898:RACK 4910:BCEN
3-521 4918:RCDJ 4922:ACGJ 4930:ABGP 4958:BCGK 4982:RBFJ 4986:AEFH 4998:BCFG 5014:RBCN 5042:BCEG 5050:ABEG
3-531 5054:BEFJ 5062:CEHK 5066:RBFH 5070:RCDE 5082:AEFG 5086:ADEG 5102:BEFL 5106:AFGJ 5114:ABCJ 5118:RBDJ
3-541 5122:BCFQ 5138:ACGJ 5150:CFGK 5166:RCDG 5178:RBDG 5186:CDJK 5194:ADGK 5202:ACEJ 5206:RANP 5214:RBDE
3-551 5218:RBDJ 5222:RCHJ 5226:CDEH 5230:AGKLM 5234:ACMN 5238:ACHK 5246:RFGP 5250:ADFK 5262:RACL 5278:ACFG
3-561 5282:BDJLM 5302:BDFH 5318:BEJL 5322:CEFL 5330:RDFG 5334:BEFL 5342:RDEH 5346:EFGM 5362:BFGHL 5374:RACL
3-571 5386:BJKL 5394:CDHJ 5402:AEFG 5406:AFHKL 5414:BDKMP 5418:CDJN 5426:ADEH 5430:ACDK 5434:RDMN 5442:CDHM
3-581 5474:RBEG 5506:BCFH 5522:BDGH 5534:CFGJ 5542:ACMN 5566:ABCG 5602:BFJM 5610:CEGL 5614:BCFL 5638:CEHJ
3-591 5650:ABGJ 5694:ACGL 5702:ACGL 5706:AGHK 5710:BDGH 5714:CGJLM 5718:ACDG 5722:ABFN 5742:CEJM 5746:ABEK
3-601 5758:RABH 5766:BDEF 5770:CJKLM 5778:CDFH 5786:CFKL 5790:ABHJ 5794:BDEG 5798:DEJN 5814:RAEH 5822:ACFJ
3-611 5826:RBEF 5830:CHMN 5838:BCFL 5846:DEFK 5854:RBCH 5858:AEKM 5862:DEGK 5866:ABDH 5890:AFGL 5922:ACEF
3-621 5926:RAEF 5946:BDEF 5954:AEGK 5958:ABEJ 5962:CDEH 5970:AGHK 5974:AEJM 5998:BCEH 6002:RCGK 6014:BCFK
3-631 6018:RBCH 6026:ABCK 6042:ADGH 6058:CEHK 6070:RAGK 6074:RBCJ 6086:RBEH 6110:BEFL 6122:RAEF 6130:RAGH
3-641 6146:ABEK 6150:ABCH 6154:CEGHN 6158:ACFJ 6182:ABHM 6186:ABCH 6202:AEKL 6218:ADGJ 6222:RBDF 6230:DEGK
3-651 6246:BCDK 6250:CDGN 6278:RDEG 6290:AGHLN 6302:BGJK 6306:EFGJ 6330:RDGLM 6350:BDFK 6366:AEKM 6386:ACDE
3-661 6394:RCGL 6414:CDJL 6434:RBDH 6446:ADHL 6466:RACL 6498:RAGJ 6502:BDJMQ 6506:ACFG 6514:ADEH 6534:BDFH
3-671 6562:BDEH 6574:CEGKN 6602:ACGJ 6614:CDFK 6630:RCFL 6638:RBGH 6654:RCGJ 6662:RABM 6678:AEGL 6682:RBEL
3-681 6710:CEHJ 6714:RCDF 6742:ACDE 6758:BDFH 6766:ADFLN 6774:BFGK 6778:ABDJ 6782:RACL 6794:BCDG 6798:EFGJ
3-691 6806:BFHL 6814:BDFH 6818:ADHN 6822:CDEH 6830:ACFG 6838:ABCK 6850:AEGH 6854:BCHK 6862:ABEL 6866:ABHP
3-701 6902:REFG 6914:AGJK 6926:ADEK 6930:ACEK 6934:AEFK 6946:DEJP 6950:CDFJ 6958:ADEH 6962:AEFH 6966:ABEF
3-711 6970:RABL 6978:BFJK 6982:ABCJ 6986:ADFL 6994:DEFM 6998:RDFH 7002:ACGJ 7006:BEGHK 7010:ADEF 7014:ACEF
3-721 7026:AGHKP 7038:RBDE 7050:ACGJ 7090:BCDE 7094:BCHJ 7114:CEJM 7150:ABEH 7166:ABDF 7170:DFHK 7174:ADGJN
3-731 7186:BFLMN 7206:RADE 7218:ACFL 7226:DEGL 7230:CDGKL 7250:RBDH 7254:BDFL 7262:CDJK 7270:RDFK 7278:RACG
3-741 7282:RDGK 7286:CGKL 7294:CEJK 7298:ADEK 7302:CDHJ 7306:CEGH 7314:ABKL 7318:ABEF 7322:RAFG 7326:RDFG
3-751 7330:RABK 7338:BDEN 7342:DJLP 7346:ACEH 7350:BCGH 7366:BCEH 7374:RBEM 7378:EFHJ 7382:RABK 7390:BDFL
3-761 7394:ACKL 7402:RAFQ 7414:DFGP 7418:BKLMP 7422:BDEL 7426:AEGJ 7434:CDFJ 7450:BFHNP 7458:DFHL 7462:CGHNQ
3-771 7466:RBCG 7490:RDEJ 7506:RCGH 7518:BDEL 7538:RBCL 7562:RBDF 7566:ADEK 7578:ACKL 7602:ABDK 7606:BFGJ
3-781 7614:BDEM 7626:ACGJ 7654:ABHM 7678:BCJM 7682:AEGH 7686:BDFK 7690:DEFM 7694:BDGL 7698:RCGH 7702:CEJM
3-791 7710:DEFG 7718:BDJM 7726:ADEH 7730:ACJL 7742:ABCH 7750:RDGH 7758:ADHJ 7766:EFHL 7810:AEFJ 7818:ACDK
3-801 7830:AFJN 7834:CDHJL 7838:ABDH 7846:RAEH 7850:ABDM 7854:RADF 7866:BCHJ 7870:BDEL 7878:RBCJ 7882:RCDE
3-811 7890:RCDK 7894:BDMN 7910:CDGK 7930:CFLP 7938:RCDG 7946:CDGK 7958:RFLM 7966:BDEJ 7982:RCEH 7990:AEJNP
3-821 7994:RAHK 8010:RBFN 8018:CFKN 8026:AEGL 8030:ADEK 8038:BEGJ 8050:BEFJM 8054:CDEF 8074:CGKQ 8078:DEGJ
3-831 8106:RAGN 8114:AFGJL 8118:DEGL 8138:ABDG 8142:ABFH 8154:ABEH 8162:BDJMP 8166:BCDJ 8170:CEFJ 8190:EFJN
3-841 8194:RBEH 8210:RCFM 8214:CDFJ 8230:BFLN 8238:BDEK 8250:DEJK 8254:ADHN 8258:AEJK 8270:ABFN 8274:CDKM
3-851 8278:ADJMP 8302:ADFH 8318:BCGJ 8330:CDEK 8338:RCDJ 8342:CDEF 8346:RBCK 8354:BDGJ 8362:RCFJ 8386:RCDK
3-861 8398:RCFK 8402:RCDK 8406:REGJ 8426:CFGH 8442:BFJM 8446:AEFK 8454:DEGL 8458:RDEN 8478:CEGKL 8486:CDFJ
3-871 8490:RABF 8546:REFG 8558:ADJK 8582:DGJM 8590:DFMN 8610:RACJ 8622:ADGK 8630:BCKM 8658:CEFG 8666:BDEJ
3-881 8674:DFHL 8694:AGLN 8718:DFGK 8722:RCGH 8726:BGKMN 8738:RCFL 8750:BGHJK 8766:DEFK 8778:RBEF 8786:ADEK
3-891 8790:ADFG 8794:BCGH 8802:CDKM 8806:CEJL 8814:BCEJ 8822:ACEG 8842:RABK 8850:ABFG 8858:ABHJ 8866:ABDF
3-901 8870:DEGK 8882:BEGL 8902:BGJM 8906:RBKL 8918:CEJKL 8958:ADGK 8962:BDFG 8970:CDJK 8974:RBCG 8994:AGKLM
3-911 8998:BGJP 9014:RDGJ 9034:RABL 9042:EFKL 9046:BCDJ 9050:RBDM 9078:RADE 9082:RAFJ 9094:DEJK 9142:BCDJ
3-921 9158:BGHK 9194:BDFP 9198:CDKM 9218:RABK 9222:BDEG 9242:RBDL 9250:BDFN 9254:RFGHL 9262:RCEM 9282:CEGJP
3-931 9318:RBDF 9322:BDGH 9334:RANP 9338:RCEG 9350:ADMN 9354:BCHL 9386:ACEK 9390:ADHL 9406:RAFL 9418:BEHL
3-941 9446:BFGK 9454:CDEM 9462:ACEQ 9478:RBCH 9486:ADFG 9502:BCEG 9518:ABCL 9546:CEJL 9550:BDGL 9558:RDEG
3-951 9562:REGJ 9570:AEFL 9582:AEFM 9590:ABDH 9618:DFHL 9634:RDEJ 9654:ACDK 9674:ABDF 9686:BFGK 9694:CDFG
3-961 9702:RDEH 9718:ACDN 9722:CFGL 9726:RDGK 9746:BCDF 9758:ACGQ 9762:CDEH 9770:ACDM 9786:RCEF 9802:BDEF
3-971 9806:RADK 9814:RBCF 9818:RAFK 9826:BDGH 9834:BCDK 9850:BFHK 9854:RCDL 9858:AEFL 9866:CDEF 9890:CDHJ
3-981 9894:BCJL 9902:CGHJL 9906:ABCL 9918:RADE 9930:ACDF 9942:ABNP 9946:RBDE 9950:BDEH 9970:CKLM 9974:ACFJ
3-991 9978:RDEJ 9982:ABDF 9990:RDEH 9994:ACDN 10002:RCDL 10006:RCKP 10010:RABJ 10026:BCJK 10034:DFGHQ
4-1 43:AEH 115:RFK 327:CFKL 551:RDP 579:RFL 583:CDP 759:BFJK 799:EFJK 959:AJKM 1051:CFK
4-11 1247:BDHK 1291:AFHJ 1631:BDF 1671:BJMP 1683:CJLQ 1863:RGN 2087:BDP 2123:ALMN 2243:CEMN 2383:BEJK
4-21 2563:RGP 2603:AFGH 2851:BCP 3055:REN 3351:REGM 3639:BGHN 3715:RDG 3999:CFN 4007:REMN 4019:REG
4-31 4119:AEFG 4635:DFKM 4755:AGLM 4783:CDN 5587:BCH 5891:CFNP 5915:CDJM 6119:CFMN 6259:RDGL 7255:BLMN
4-41 7539:CJKM 7547:BHQ 7971:EFLM 8307:AKLM 8519:RDQ 8539:AGJK 8999:AFG 9439:AEGL 9479:BFG 9503:BEJK
4-51 9551:BHJK 9575:ADHN 9707:RFH 9719:ADEJ 9887:AFKN 11111:BDM 11923:AHKN 12431:BEQ 12863:ADN 12923:CEKN
4-61 13303:ADLM 13495:ADGN 15003:CEJK 15059:CEF 15343:DEGK 15567:AGN 15687:ABEK 15835:RDH 16299:CEL 16583:ACJM
4-71 17131:CFKP 17191:CEGL 17307:AFMN 17531:BDM 17603:RFHN 17707:DGKL 17747:BGH 17823:CHM 18019:CEJ 18027:ACH
4-81 18299:RDKM 18583:AEFG 18779:RDP 19107:BGJK 19287:REHM 19699:ADJ 19703:AHMN 19759:AJLM 20583:RDLM 21047:CLMN
4-91 21287:RDL 22207:CDH 22363:BGN 22683:BDM 22691:BFGL 23035:CDHJ 23207:BDGL 23287:CDGJ 23595:REH 23871:REMN
4-101 24607:AFJ 24875:BGKP 24923:AGLN 26635:ABKM 26719:CHK 28095:CDN 28819:RFLM 29079:RDN 29211:AHKP 29339:DFGH
4-111 30007:REGQ 30259:CHJM 30367:RGHN 30567:REL 30987:AEFP 31495:AGHM 32287:BFHM 32775:REJ 33187:RDLN 33351:AJLM
4-121 33995:CEGK 34287:AHJL 34391:CHJL 34911:ADF 35031:AGHM 35143:BMNP 35191:DFGK 36483:CFHP 36555:BKM 36567:BGP
4-131 36927:CDK 37103:BFJM 37239:RFN 37895:CFHK 38559:CJLM 38879:REFL 39707:BDEG 39795:BDK 39807:EGHJ 40103:BEGK
4-141 40747:CHKL 40995:REGP 42071:AHKM 42167:RFN 42515:CDP 44667:AEJK 46147:REH 46707:RFM 46715:AFKM 46867:CDFG
4-151 48679:CFK 49575:AEJM 50355:REHK 50983:AEM 50991:AHKL 52851:REP 52863:CEM 53679:CFG 54031:ADP 54251:BEHK
4-161 54263:BDGH 54351:CJKP 55135:REFL 55295:CDHL 55555:RJN 56155:RFH 56871:REM 56935:AFGH 56995:REF 57059:CDKLN
4-171 57207:ADGH 57599:CGHK 57643:REK 57751:AGKL 58043:RFGL 58767:CDFH 58875:CDE 59111:RFJ 59187:CEFP 59431:BGLM
4-181 60951:DELP 61331:BDNP 61535:AHKL 62259:CEJL 62579:ACHJ 63235:AGJK 63355:RDFQ 63831:CEHK 63895:AHLM 64003:REN
4-191 65387:AFJK 66195:AEGH 66791:RDHK 68219:RDJK 68247:CELP 68607:AEFK 70075:BCFL 70371:CFJP 70427:REN 70535:REK
4-201 70787:AJLM 70919:EFHL 71499:ADKN 73003:BDM 73031:RDGP 73319:ADEK 73451:ADL 75891:DFL 76303:ADH 77375:AHKL
4-211 78759:RDM 79235:AEGK 79927:BEK 81275:CGLM 82659:DELM 82979:BDN 83595:CDLN 84063:RGHJ 84475:BGHP 84639:BEKP
4-221 85159:BDGJ 85387:RFP 85723:BGHL 85775:ADJK 86003:BJKP 86103:REL 86195:CDEM 87363:REH 89203:BEJK 89783:BHKP
4-231 89839:REP 90371:RDHN 91135:AKL 92143:CDJ 92535:RDGH 92559:RFHM 92591:RDK 94607:DFHJ 95287:BFGM 95419:RDK
4-241 95423:BGHK 95563:AKLP 97239:RDK 97287:BGHM 98267:CHKM 99611:RFG 100255:BDGJ 100319:RGLM 101031:BFJK 101231:CEFJ
4-251 102279:BEGK 103311:CHLM 103383:CDE 103667:BDJK 105035:RFGH 105191:CDL 105419:ADM 107511:BDH 107559:BGHJ 107723:DFJP
4-261 107959:REL 109503:EJKL 109559:DFHJ 109775:CDF 109779:RDP 110091:REGJ 112451:RDL 113031:BDJ 113259:AKLP 113463:AFLM
4-271 115911:BFGP 116647:AEGL 117487:AGKP 118735:CHLM 119175:BFL 120439:BDE 120495:BDFG 120883:RDJL 121159:CFHN 121391:BFLM
4-281 121543:BGJL 121887:CGHJ 123223:AJLM 123491:RGNQ 123751:BEH 123963:BFK 123983:REK 125587:BEGJ 125931:CDJ 126039:AGHN
4-291 126567:BEG 127407:AEJL 127899:CFGL 127979:RDHM 128083:AEJK 128263:ADG 128963:RFJ 129527:DFK 129771:RDGN 130563:CHLM
4-301 130723:REH 130835:CEGH 131303:ADGJ 131507:AHMP 132051:REGK 132959:BLMN 134591:REHN 135287:BCLM 135595:BDLM 136363:AHJQ
4-311 140043:ADE 140411:BEFG 141819:BGJ 142111:BEM 142499:ADP 142771:BDGL 142775:BGN 143607:RDL 143827:BEJL 143931:CGHL
4-321 145327:CGL 145459:AEHJ 145851:CDJL 146963:BGHL 147031:RGLM 148167:AFGJ 148547:RFGN 148731:EFHL 149279:REL 150415:BDJN
4-331 150487:REJ 150879:AGHJ 150971:RDK 151967:REFH 151995:DFGJ 152035:AHJKM 152683:RDMP 153679:CHJ 154451:CJLM 154807:BGHJ
4-341 155283:RDHL 157395:AFJP 158723:RDM 159027:REFH 159135:RDL 159315:CGJK 159411:ADHK 159663:ADHM 160131:CFL 160547:BFHM
4-351 161431:RDL 162539:CDE 162651:BGJK 162799:REN 163195:BMNP 163243:CEGN 164647:BFHL 164755:ADJN 165231:CEHL 165395:RHK
4-361 166879:BLMP 166979:RDJL 167523:CKMN 167799:ADGJ 169791:AHJM 171243:CGK 171279:BFGH 172063:CDHK 172343:AEP 172971:REGJ
4-371 173375:CEHL 173771:REP 175711:RGM 176051:CDHM 178091:CGMP 179607:AEGL 180463:ADGN 180859:REP 181123:BKLP 183003:AHJL
4-381 185683:BGLP 185903:RFHP 186663:CEHM 186831:RDF 189383:CEGH 189959:RFJQ 191139:AEGH 192179:RDM 195103:RFL 195307:BJKL
4-391 195563:REJ 195839:BGJ 196363:RDJ 197767:RFP 197935:CDFH 197999:BGJP 198279:BFMN 199223:REKQ 199467:CEFK 200807:CDHM
4-401 201091:RFH 201987:CDHK 202939:BFN 203531:AEM 204039:BFGK 204067:CKLN 205175:RELN 205211:RFGM 205879:CFLP 206259:RDJK
4-411 206267:RFH 207535:ADJ 210915:EFGL 212031:CGH 212103:AHJK 212435:ADL 212539:AFGJ 217027:CFJN 217039:RFG 217595:CGLM
4-421 217667:AGNP 218027:AFHL 218207:AEGH 218751:REJK 219343:REH 219539:DFGH 219711:BDF 219751:AGKLM 220023:RDG 220471:RFJ
4-431 224187:BJLM 224799:BGHL 225031:CEFG 225435:AFHL 227299:RFJK 227671:AHK 228155:RDL 229867:AGJ 232255:BDKN 236995:AHJK
4-441 238007:ADGJ 239171:REJ 239227:AFHJ 239427:AGJK 241203:REP 241275:BDGH 243315:BGJL 243983:BJMP 244635:RDG 244767:ADGNP
4-451 244911:AEKQ 245551:BGKL 245835:RFL 246063:RFJK 246663:CJKP 247183:ADEK 247539:CFHL 247807:BGK 247839:ADEJ 247883:REN
4-461 248295:REHK 249379:CEHK 250151:CDHP 250375:AGKM 251787:AGHJ 252911:RDM 254003:CFMP 254095:AFLM 254127:RDM 254239:BDH
4-471 254743:CJKL 255599:DGHM 256079:BDGJ 256219:REN 257227:REK 259419:CFGL 260655:RDK 260687:CEFP 260855:RDE 261191:BEHJ
4-481 262499:BEL 264883:CFGK 265699:AHLM 265799:EGJM 267899:CFJL 268355:CEK 268991:AFHL 275259:BHJL 276287:BFKL 277595:RDK
4-491 279347:RFL 281599:ADJ 284975:AGK 285467:REHL 285927:CDFJ 286955:REHL 287219:BEK 290939:REK 296467:BGKL 297243:AFGH
4-501 297255:DFHK 297711:CHJP 298639:BDHJ 300063:REH 300975:BEL 301027:CEHJ 301107:AEK 302011:REG 303783:ADGL 304403:CEJL
4-511 305503:AFJL 309959:BDGH 310099:ABH 310451:RFGJ 310675:BDGM 311899:REJ 312767:REK 315163:RFH 317259:AEFH 319119:BEM
4-521 319911:BJKL 319971:AGHM 321723:EFK 322051:CGJ 323003:CDJ 323655:CFGJ 326247:CHJQ 326959:BEN 327243:ADGK 327943:RFK
4-531 328363:CEK 328639:BFHL 329499:REK 329551:BGHJ 329679:BEJ 329831:AFGK 330083:RFGK 330159:ADJ 331735:CFHL 332383:RFGJ
4-541 335171:AGHK 336339:BFM 336639:BFL 337123:RFHL 337927:CFHK 338487:DFHK 338599:CFHK 340803:REQ 341791:RGHN 342259:AFGK
4-551 342627:CJKL 342731:CDJK 344055:AJLM 345115:REK 345227:CJLQ 345739:RFKM 347551:REL 347683:CEFM 349883:BDJM 350099:CFJK
4-561 350275:RGJM 351071:BFGL 351843:RDH 353091:CFGK 354479:RFN 354495:RELN 354751:REHJ 354899:CDHK 355051:AGHJ 355479:CFM
4-571 357311:CFGH 357651:AGH 357823:CGKP 360463:RDGK 361079:RDHJ 361971:RDL 363627:BEM 365035:CDGM 365759:CDKL 366247:BHK
4-581 366987:CDHJ 368447:RDL 370263:BJLN 370783:BFHK 371055:BFHJ 371071:CEH 371187:CGP 371239:BEJM 372543:REF 373363:CDG
4-591 373639:BDFG 374059:RHL 374471:RGL 375043:DFHK 375143:CJLM 375807:RGKL 376575:AGJ 379439:DGJK 386131:CFJK 387095:CHKM
4-601 389603:AFHJ 391191:BGLP 393867:RDK 394959:CFGH 398095:CGJK 399719:AEK 400855:RDLP 404107:RDGJ 404519:BGKL 405271:RFL
4-611 405439:CFH 406103:DFGK 411607:REHK 412175:AFH 412343:CEFG 413379:RDKM 414687:RFH 416923:BDKN 417299:CHMP 418899:CGJ
4-621 419599:ADK 420379:BFGM 422467:RDKN 423643:RDJL 427855:RDHJ 429115:CDL 429291:ADEK 431359:REF 432675:RFHJ 433327:AEL
4-631 435939:BDK 437051:BGJK 437347:REN 437531:AFJK 439095:EGJN 439571:REGK 439979:DEKN 441871:AHJL 442451:REL 451331:CFKM
4-641 451899:RFM 454075:RFJL 455063:BEH 456271:CGKM 456399:CDGH 457503:BEJM 457903:RDH 460403:RGKM 460455:RFM 462071:BEHJ
4-651 462259:RDM 466731:AGH 468427:CDK 471555:AGJK 472691:BGHP 473667:AGKM 473843:CJKN 474035:RGJL 475747:CFJK 478123:CDEM
4-661 480855:RDJ 481279:REJ 483015:AFHK 487087:RDH 490703:BGHL 491999:CHLN 492779:RDLP 495403:REHN 495863:RDJ 496119:AFJN
4-671 496435:RDGK 498619:BHJN 499419:AGN 502843:REK 503355:RDH 505275:DEF 506143:CEJ 508611:RGH 508983:AEGL 511231:CDHM
4-681 511819:CHJK 513771:REJP 514055:REK 518723:AKLP 519799:AEHJ 520091:REF 522323:AEHJ 524883:ACEM 526075:CGHJ 526627:CFHM
4-691 535255:CJLM 537423:RFGK 539707:RDL 540623:BGKQ 542247:AEGH 543311:ADHK 544827:AGJ 546887:RDHP 547371:CDHN 547503:CEHJ
4-701 550451:CFHK 551067:RDK 557267:RDKL 558283:RFGK 559567:BDN 560171:RDGL 565223:AHJ 566123:RDL 568795:ADGJ 570959:REH
4-711 573339:AHKM 574327:REL 575495:BEJ 575795:AHKM 576479:ADGL 576895:RDKL 577019:AHJMN 578123:ADGK 578319:AEF 580255:RFL
4-721 580323:RDF 580535:RDL 581827:CGJM 584419:AEHK 585035:AEJK 586295:CHLM 587095:CFGH 588447:BEK 589619:REKL 594871:CEFK
4-731 595655:BFJ 596751:RDK 597031:BEFJ 599059:BHJL 599283:REJ 599727:DEJL 604879:AEL 606083:RFGJ 608219:CFKL 613687:AFLM
4-741 615951:REJ 617915:RDFK 618263:BGQ 618687:RDJK 620147:REJK 620183:AEK 623507:BDJL 624483:RFGL 625663:AEJM 625855:RFL
4-751 627959:REN 628763:DEGH 632447:BDFL 635331:AFH 639935:RDJ 641623:AFM 642147:CEFG 646895:BDKM 647487:RGJ 650051:BGHL
4-761 651727:REJ 652919:BEFG 653339:AGJM 653383:BJKL 658127:AEGJ 660419:REHK 660975:RFK 661391:RFGN 662807:CEJL 663071:REGK
4-771 663079:RDG 663271:RGK 664863:RFG 665427:DFGH 667435:AEL 671535:RFH 677443:RDK 677759:BFL 679535:BDHN 685823:CHJLN
4-781 688395:RDHK 688803:AFJM 690903:DFGK 694439:BEP 694467:CFL 694475:BFGP 695663:CHJM 698063:BJNP 700211:BEK 704611:AJMN
4-791 707667:REMQ 708975:RDL 710711:BCNP 711435:ADFL 713071:RFG 714107:DJNP 714355:CGJM 715727:EGHJ 716655:RFK 718375:AFGK
4-801 718947:CGHL 719615:CDJ 722799:BHJL 723431:BHKL 724259:CDHL 728163:AHK 729011:AFM 730575:RFGJ 731391:BDG 731879:AGJK
4-811 734251:RDM 734999:RFGJ 737663:RFGL 742027:RDH 745099:BGK 746651:CDF 747735:BHMN 748639:REN 750643:CFJK 751935:CJKP
4-821 753203:BGJM 753631:CFGL 755647:ADGK 756147:AEFL 756155:AGJK 762087:REJ 763319:RFJ 763815:RHJK 768067:REP 768547:CFL
4-831 776871:REN 777903:AHMQ 778635:DFGM 779231:RFG 779667:CDFG 779763:BGNP 780963:CEH 784991:REG 786863:CDGK 787375:AGJ
4-841 790251:AGHL 791975:CFJM 795859:RFL 795939:BDFJ 796975:RFGH 803147:AEKM 804859:AFMN 810039:CFGH 819115:CFH 820171:CGHL
4-851 820767:RDGM 823687:AEN 826235:BFP 827551:REH 828791:ADLM 829279:DEJK 829391:BDGP 831959:CDHK 832671:BGHJ 833759:BFJ
4-861 834055:REKL 834335:BGM 835175:AGJ 840527:FHLN 841215:REH 843903:REHM 844795:CHJ 849219:REG 849223:CDM 849383:AHJL
4-871 850079:BFNP 850359:RDL 850567:DFHM 851875:CDGK 852083:REH 854083:CFH 854171:CDEL 859051:BFK 866959:RFK 873891:DFJM
4-881 877535:ADHK 878331:BFKL 879951:BDEJ 880455:BDH 881875:CHJK 882043:RGJK 882947:CEGN 889411:BJLM 890211:RDL 897575:BFHL
4-891 897751:REN 898079:ADEL 901551:BEHJ 903467:AGJK 904563:RFHJ 906419:RFH 910911:AFK 912363:AGH 918411:AFH 922091:CEGL
4-901 922315:ADL 923183:CHJK 923991:BFHK 924875:RDHK 925531:REK 932231:RFM 934231:EFJK 934683:CGKN 935731:RGJ 937419:CEGH
4-911 939875:REHK 945911:CFHL 947455:CDFH 951427:BGJK 958171:CFJ 962287:CDP 963131:BEGK 963983:RFHK 967347:CFGJ 967975:RDM
4-921 968163:CDG 968987:AEGJ 970883:CDJL 974199:AEFL 982571:BGM 992447:CFH 992575:CJKL 992923:CEKN 1003831:REJN 1007875:BDFH
4-931 1017263:BJKL 1022663:CGHJ 1024639:AFJ 1025263:DFHK 1026887:CHKL 1027399:BGJ 1029627:DFHJ 1030019:EHKL 1032115:BEK 1034303:REP
4-941 1044795:REK 1045603:BGHL 1049867:REJK 1058275:AEJL 1059215:ADH 1061371:BDGH 1062595:CHK 1064439:BFHJ 1075459:BFHJ 1078935:RGHM
4-951 1080071:RDK 1080211:BDLP 1082723:CGHJ 1086219:RDK 1090531:BFJL 1096355:CEJ 1097887:AGHJ 1098011:BEFL 1099931:BEGH 1100003:CGHJ
4-961 1100527:RDL 1104807:CEKL 1105443:BDH 1111815:AFJK 1112127:BHJL 1112283:BFHJ 1114491:CDGJ 1119107:RFGH 1119475:BEFG 1120871:CGHN
4-971 1121599:RFH 1125559:RDH 1131187:AFHK 1132963:REL 1133559:BEL 1135195:CFG 1135291:DEGK 1135439:BDJLM 1140135:AHJK 1141819:ADHJ
4-981 1151871:BHJK 1151879:RGH 1152279:AFGH 1167439:REJL 1169139:AFKN 1169143:AGLN 1170631:CDJ 1173683:RFL 1177323:REF 1179847:RDM
4-991 1187051:ABJK 1187399:AEP 1187759:CDFG 1188887:CDL 1194511:AFGK 1207191:ADGL 1210467:RFJK 1211691:CEGK 1212959:CGHK
