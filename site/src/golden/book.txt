# The book as players have it, one puzzle to a line: save key | labels | bends | trios | sketch.
# Saved answers only fit these puzzles. So if a test disagrees with this file, undo the change,
# unless you mean to replace that puzzle and have players start it afresh. Then give it a new
# `save_key` in book.stet too.
1 | −2 7 6 3 ?0 ? ?9 | −2 7 6 3 10 7 19 | RAC RBC RAB | 1.08 0.99 1.29
2 | −1 ? 2 2 ? ? 6 ?4 | −1 3 2 2 6 3 6 14 | RAB RBC RAC RAF | 1.05 0.99 2.23
3 | −? 8 5 8 ?2 12 ?1 ?9 | −3 8 5 8 12 12 21 29 | RAB RBC RAC RAD | 1.05 1.05 0.46
4 | −? 12 13 4 ?0 13 ?5 ?6 ?6 | −3 12 13 4 40 13 85 16 16 | RAB RAC RAD RBC RCE | 1.00 1.00 0.56
5 | −6 ?5 ?4 11 26 ?3 ?5 47 ?1 | −6 15 14 11 26 23 35 47 51 | RAC RBC RAB RCD RBE | 0.97 0.97 5.60
6 | −? 7 18 18 22 ?2 ?5 ??8 ??8 ?0 | −5 7 18 18 22 22 55 118 118 30 | RAC RAB RBC RBF RCF RAD | 1.02 1.06 5.86
7 | −?0 23 27 18 ?7 ?5 ?3 62 ?3 ?8 | −10 23 27 18 47 35 63 62 83 78 | RBC RAC RCE RAB RCD RAE | 1.06 1.03 4.61
8 | −15 ?2 ?2 33 ?8 ?5 68 140 ??0 ??7 ??2 | −15 32 32 33 68 65 68 140 140 137 132 | RBC RAB RAC RCF RCD RBD RBE | 1.17 0.89 6.25
9 | −4 9 ? 9 ?7 ?7 ?0 | −4 9 8 9 17 17 20 | RBC RAB RAC | 1.12 0.93 1.59
10 | −? 19 ?5 10 ?6 19 ?1 ??3 | −6 19 15 10 46 19 31 103 | RAB RBC RAC RAD | 1.08 0.99 3.18
11 | −7 ?7 20 ?2 ?4 ?3 48 ?1 ?6 | −7 17 20 12 24 33 48 41 96 | RAC RBC RAB RCD RAF | 0.97 1.04 6.16
12 | −? ?2 ?5 25 72 ?3 ?3 153 ??3 | −8 12 25 25 72 33 33 153 153 | RBC RAB RAC RBD RCD | 1.02 0.96 0.01
13 | −8 ?4 ?3 ?1 ?1 37 ?8 60 ?9 ?3 | −8 24 13 21 61 37 28 60 69 93 | RAC RAB RBC RBE RCF RBG | 0.99 1.17 3.94
14 | −? ?7 ?6 ?4 74 155 ?5 ?8 270 ?8 ??8 | −9 27 26 14 74 155 35 38 270 98 158 | RAB RBD RBC RAC RBE RAG RAD | 0.92 1.18 1.64
15 | −9 ?8 22 ?9 ?4 ?6 43 ?4 ?9 ?2 ?7 | −9 18 22 19 34 46 43 94 99 82 67 | RAC RBC RAB RBF RBE RAF RAD | 0.92 1.16 4.65
16 | −?0 39 35 14 ?9 ??6 ?1 ?1 ??4 ??4 ??9 ??1 | −10 39 35 14 39 186 51 71 114 114 239 251 | RBC ABC RAC RCF RAB RBD RBH RAH | 1.06 0.94 1.73
17 | −11 21 ?4 ?8 52 40 ?1 ??7 | −11 21 24 28 52 40 61 157 | RAC RAB RBC ABC | 1.06 0.98 0.91
18 | −12 ?5 25 28 ?7 ?8 ?7 ??1 112 | −12 25 25 28 57 48 57 121 112 | RAC RAB RBC RCF RAD | 1.20 0.94 3.27
19 | −12 ?9 ?2 ?1 77 44 ?3 101 ??5 ?7 | −12 29 32 21 77 44 53 101 125 77 | RAB RAC RBC RAE RBF RCE | 0.98 1.18 1.00
20 | −14 ?7 ?4 ?1 63 ?4 139 75 ??8 ??5 | −14 27 34 31 63 54 139 75 118 115 | RAB RAC RBD RBC RAD RCE | 1.00 1.13 5.12
21 | −?5 ?4 41 ?4 ?5 116 ?6 ??4 240 ??0 249 | −15 44 41 24 65 116 56 104 240 140 249 | RAC RAB RBC RCD RBE RBF RAE | 1.14 1.09 2.10
22 | −?6 45 ?6 ?9 101 ?3 ?0 224 ?6 ??9 117 ??1 | −16 45 36 29 101 53 80 224 96 189 117 221 | RAB RBC RAC RAD RCE RAF RBE RBK | 1.10 1.09 1.44
23 | −?7 ?0 42 ?3 ??6 70 ??2 ?7 118 219 162 ??6 | −17 30 42 43 106 70 222 67 118 219 162 306 | RBC RAC RCD RAB RAG RBD RCE RCK | 1.09 0.93 3.97
24 | −?8 ?9 ?6 63 71 182 ?3 ??3 ??8 ??4 ??9 99 ??5 | −18 59 26 63 71 182 83 383 198 314 119 99 395 | RAB RAC RBC RAE RAD ABC RBF RBD RCE | 1.03 1.07 0.50
125 | −?1 ?6 37 ?6 ?5 ?8 ??8 232 ??4 229 189 | −11 16 37 36 45 48 108 232 124 229 189 | RAC RAB RBC RBF RCD RCF ABC | 1.01 1.08 5.28
126 | −?2 ?7 41 ?4 ?7 ??9 ?8 ??7 281 ?0 272 216 | −12 17 41 44 57 129 48 137 281 80 272 216 | RAC RBC RAB RBF RCE RAD RBE ABC | 1.11 1.03 0.43
127 | −?8 ?5 ?7 ?8 63 99 ?0 ??2 ??3 ??1 167 131 ??8 | −18 35 47 38 63 99 90 122 203 191 167 131 218 | RAC RBC RAB RAD RBF RCE RAF RCD RBE | 1.02 1.04 0.73
128 | −?8 54 ?1 ?3 127 ?8 ?1 135 ??3 ??0 ?9 154 ??3 | −18 54 31 43 127 58 91 135 223 250 99 154 283 | RAC RBC RAB RCE RAF RCD RBE RBF RAD | 1.00 1.09 3.09
129 | −?3 ?3 ?8 ?0 66 42 ?7 ??9 ?5 ??4 ??0 ??4 74 182 | −13 23 38 30 66 42 87 159 95 114 170 194 74 182 | RAB RAC RBC RBD RCE RAD RCF RBF RAE RCH | 0.99 0.98 4.23
130 | −?4 ?9 ?3 22 ??4 ?3 ??2 ?1 247 ?9 151 438 ??0 ??5 | −14 39 43 22 114 63 162 51 247 99 151 438 130 235 | RAB RBC RBE RAC RBD RCE RCJ RBH RAG RAD | 1.19 1.03 3.55
131 | −?7 ?6 54 ?7 ?8 ??9 ?2 ??7 ??6 ?0 282 130 211 ??4 142 | −17 46 54 27 58 139 82 147 306 90 282 130 211 294 142 | RAC RAB RBC RAD RBE RCD RAE RCF RBF RAG RCJ | 0.97 1.03 6.20
132 | −?5 ?8 ?3 40 ?3 ?2 ?8 ?7 132 168 ??2 ??3 ??7 168 172 ??7 | −15 28 33 40 73 52 88 97 132 168 112 193 217 168 172 217 | RAC RAB RBC RAE RAD RCD RBE RCF RAH RAG RBF ABC | 0.88 1.13 1.81
