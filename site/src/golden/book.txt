# The book as players have it, one puzzle to a line: save key | labels | bends | trios | sketch.
# Saved answers only fit these puzzles. So if a test disagrees with this file, undo the change,
# unless you mean to replace that puzzle and have players start it afresh.
1 | −2 7 6 3 ?0 ? ?9 | −2 7 6 3 10 7 19 | RAC RBC RAB | 1.08 0.99 1.29
2 | −1 ? 2 2 ? ? 6 ?4 | −1 3 2 2 6 3 6 14 | RAB RBC RAC RAF | 1.05 0.99 2.23
3 | −? 8 5 8 ?2 12 ?1 ?9 | −3 8 5 8 12 12 21 29 | RAB RBC RAC RAD | 1.05 1.05 0.46
4 | −? 12 13 4 ?0 13 ?5 ?6 ?6 | −3 12 13 4 40 13 85 16 16 | RAB RAC RAD RBC RCE | 1.00 1.00 0.56
5 | −6 ?5 ?4 11 26 ?3 ?5 47 ?1 | −6 15 14 11 26 23 35 47 51 | RAC RBC RAB RCD RBE | 0.97 0.97 5.60
6 | −? 7 18 18 22 ?2 ?5 ??8 ??8 ?0 | −5 7 18 18 22 22 55 118 118 30 | RAC RAB RBC RBF RCF RAD | 1.02 1.06 5.86
7 | −?0 23 27 18 ?7 ?5 ?3 62 ?3 ?8 | −10 23 27 18 47 35 63 62 83 78 | RBC RAC RCE RAB RCD RAE | 1.06 1.03 4.61
8 | −15 ?2 ?2 33 ?8 ?5 68 140 ??0 ??7 ??2 | −15 32 32 33 68 65 68 140 140 137 132 | RBC RAB RAC RCF RCD RBD RBE | 1.17 0.89 6.25
9 | −4 9 ? 9 ?7 ?7 ?0 | −4 9 8 9 17 17 20 | RBC RAB RAC | 1.12 0.93 1.59
10 | −? 19 ?5 10 ?6 19 ?1 ??3 | −6 19 15 10 46 19 31 103 | RAB RBC RAC RAD | 1.08 0.99 3.18
11 | −7 ?7 20 ?2 ?4 ?3 48 ?1 ?6 | −7 17 20 12 24 33 48 41 96 | RAC RBC RAB RCD RAF | 0.97 1.04 6.16
12 | −? ?2 ?5 25 72 ?3 ?3 153 ??3 | −8 12 25 25 72 33 33 153 153 | RBC RAB RAC RBD RCD | 1.02 0.96 0.01
13 | −8 ?4 ?3 ?1 ?1 37 ?8 60 ?9 ?3 | −8 24 13 21 61 37 28 60 69 93 | RAC RAB RBC RBE RCF RBG | 0.99 1.17 3.94
14 | −? ?7 ?6 ?4 74 155 ?5 ?8 270 ?8 ??8 | −9 27 26 14 74 155 35 38 270 98 158 | RAB RBD RBC RAC RBE RAG RAD | 0.92 1.18 1.64
15 | −9 ?8 22 ?9 ?4 ?6 43 ?4 ?9 ?2 ?7 | −9 18 22 19 34 46 43 94 99 82 67 | RAC RBC RAB RBF RBE RAF RAD | 0.92 1.16 4.65
16 | −?0 39 35 14 ?9 ??6 ?1 ?1 ??4 ??4 ??9 ??1 | −10 39 35 14 39 186 51 71 114 114 239 251 | RBC ABC RAC RCF RAB RBD RBH RAH | 1.06 0.94 1.73
17 | −11 21 ?4 ?8 52 40 ?1 ??7 | −11 21 24 28 52 40 61 157 | RAC RAB RBC ABC | 1.06 0.98 0.91
18 | −12 ?5 25 28 ?7 ?8 ?7 ??1 112 | −12 25 25 28 57 48 57 121 112 | RAC RAB RBC RCF RAD | 1.20 0.94 3.27
19 | −12 ?9 ?2 ?1 77 44 ?3 101 ??5 ?7 | −12 29 32 21 77 44 53 101 125 77 | RAB RAC RBC RAE RBF RCE | 0.98 1.18 1.00
20 | −14 ?7 ?4 ?1 63 ?4 139 75 ??8 ??5 | −14 27 34 31 63 54 139 75 118 115 | RAB RAC RBD RBC RAD RCE | 1.00 1.13 5.12
21 | −?5 ?4 41 ?4 ?5 116 ?6 ??4 240 ??0 249 | −15 44 41 24 65 116 56 104 240 140 249 | RAC RAB RBC RCD RBE RBF RAE | 1.14 1.09 2.10
22 | −?6 45 ?6 ?9 101 ?3 ?0 224 ?6 ??9 117 ??1 | −16 45 36 29 101 53 80 224 96 189 117 221 | RAB RBC RAC RAD RCE RAF RBE RBK | 1.10 1.09 1.44
23 | −?7 ?0 42 ?3 ??6 70 ??2 ?7 118 219 162 ??6 | −17 30 42 43 106 70 222 67 118 219 162 306 | RBC RAC RCD RAB RAG RBD RCE RCK | 1.09 0.93 3.97
24 | −?8 ?9 ?6 63 71 182 ?3 ??3 ??8 ??4 ??9 99 ??5 | −18 59 26 63 71 182 83 383 198 314 119 99 395 | RAB RAC RBC RAE RAD ABC RBF RBD RCE | 1.03 1.07 0.50
25 | −?1 ?6 37 ?6 48 108 ??2 45 ??2 ??9 ?9 | −11 16 37 36 48 108 232 45 132 229 69 | RAB RBC RBE RAC RBD RCE RAD | 1.01 1.09 4.78
26 | −?2 ?7 41 ?4 48 ?5 57 129 ??1 ?0 ??7 ??2 | −12 17 41 44 48 65 57 129 161 80 137 272 | RAB RAD RAC RBC RCF RAF RBD RBG | 0.99 1.09 3.62
27 | −?2 ?1 ?7 28 ?7 ?5 64 ?4 ?5 ??2 157 ??5 109 | −12 21 37 28 37 85 64 64 85 192 157 165 109 | RAC RBC RAB RAD RCD RBE RBF RCE RAF | 1.06 0.99 2.73
28 | −?3 47 50 ?8 ?3 ??0 ?4 ??7 ??8 71 ?6 ??8 182 | −13 47 50 18 63 150 54 327 318 71 86 158 182 | RBC RAB RAC RBE RAE RCF RCD RAF RBD | 0.94 1.13 2.99
29 | −?3 ?3 ?8 30 ?7 ??4 66 114 ?2 ??5 ?4 ??9 95 ??0 | −13 23 38 30 87 194 66 114 42 195 74 159 95 170 | RBC RBD RAB RAF RAC ABC RAH RBF RCH RCD | 1.06 1.09 3.60
30 | −?4 ?9 43 ?2 51 ??4 63 ?9 ??5 ??0 247 ??2 406 ??8 | −14 39 43 22 51 114 63 99 235 130 247 162 406 438 | RAC RAB RBC RCF RAE RAD RBE RBF RAH RBK | 0.98 1.15 3.10
31 | −?5 49 ?0 ?4 ??4 ?9 ?6 249 276 ??6 124 121 ??4 ?6 ??1 | −15 49 40 24 124 49 76 249 276 196 124 121 384 76 241 | RAB RBC RAC RBD RAD RAF RBE RCF RAJ RCE ABC | 0.93 1.11 4.39
32 | −?5 ?8 33 ?0 ?2 88 ?3 ?7 ??2 172 ??2 ??3 168 ??3 ??8 ??7 | −15 28 33 40 52 88 73 97 132 172 112 193 168 313 348 217 | RAB RBC RAC RAD RAF RBE RBD RCE RCF RCM RCL ABC | 1.04 0.94 3.38
