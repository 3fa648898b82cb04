0 guest guest 141 4a74bd72
1 guest host 54 af70bcd5
2 host host 485 d56208a9
3 guest host 194 35edef50
4 host guest 19 cd3a5137
5 host host 227 9749cebe
6 host guest 116 03037c3d
7 guest guest 41 080e5c9f
8 guest host 76 80ce0f3e
9 guest guest 87 878603d6
10 host guest 57 4b1b0592
11 host guest 149 74fa7723
12 host guest 122 aeea9abe
13 guest guest 164 23abf6d1
14 host guest 215 5520106c
15 host guest 109 9152ac9d
16 host host 177 10c86973
17 host host 78 656acab7
18 guest host 137 81810b4a
19 guest host 185 3a3cff2a
20 host host 84 11ac572e
21 host guest 229 9a687a77
22 host guest 195 162a723b
23 host guest 53 ad53ecd9
24 guest host 35 fbed7050
25 host guest 145 9dfeb949
26 guest host 20 d02582e1
27 guest guest 345 4a35aa93
28 host guest 239 52da87be
29 guest guest 209 27feed55
30 host guest 33 6d638d10
31 host host 35 65a81b70
32 host host 103 a7105ee9
33 host guest 47 e6ca6811
34 guest host 261 005800c4
35 guest host 28 43e19db0
36 host guest 36 42fb345d
37 guest guest 27 49415c41
38 guest host 41 8153fd3e
39 host guest 27 d6d529e3
40 host host 31 888b99a6
41 host guest 20 74d3b177
42 host host 136 60897026
43 guest host 62 458ccf0b
44 host host 190 d09bcb1b
45 host guest 148 14f30da1
46 guest guest 77 acc01b46
47 guest guest 20 07130d22
48 guest guest 49 570b0c09
49 guest host 48 c54625f5
50 guest guest 171 b35636c2
51 guest host 80 f74da3bd
52 guest host 7 acd0abee
53 guest host 8 a6ada27c
54 guest host 289 e2ce04db
55 host guest 276 7c629af0
56 guest host 111 0c659e70
57 host host 498 eb10da2f
58 guest host 232 5dbe66fa
59 host guest 64 e1bcf55e
60 host host 339 206decc3
61 host host 110 0b4bdc9f
62 host guest 174 6b59e6a7
63 host host 132 c647f77b
64 guest host 122 3e620de1
65 host guest 206 170cf7ab
66 guest host 122 568c5286
67 host host 152 7a3bc0fb
68 guest guest 190 1b1c8416
69 host host 58 807a7ac3
70 host guest 63 b07ce237
71 guest guest 133 6185190c
72 host host 178 fee58927
73 guest host 7 888f4bb4
74 host draw 111 3588d756
75 guest host 86 54203c4d
76 guest host 40 73a928eb
77 guest host 71 60ecfddc
78 host guest 19 4a92ce95
79 host host 198 5c92be0d
80 host guest 148 b1ff1e96
81 host host 360 f645c50b
82 guest host 42 cdd31039
83 host host 365 bc1cf6bd
84 guest guest 136 0eb0a078
85 guest guest 270 645590e5
86 host host 10 a3a038d7
87 host guest 56 2bfb6716
88 host guest 374 7842c043
89 host host 98 96aef5cc
90 host guest 48 926e069d
91 host host 13 4cb35489
92 host guest 27 075bc176
93 guest guest 94 a65e897d
94 guest host 29 c5564fdf
95 host guest 260 1fedd1db
96 guest host 125 5048813c
97 host guest 30 52e968da
98 guest guest 72 bb78ac95
99 host guest 253 523a0f7f
100 guest host 181 033d19b5
101 host guest 73 6141c7e7
102 guest host 474 cd035573
103 guest host 578 e668b05c
104 host guest 96 09ffdcff
105 guest guest 332 0769c351
106 guest host 57 4c2dc6b4
107 guest guest 59 215a9709
108 host host 60 be493994
109 guest host 32 fc922243
110 host host 61 67463d7a
111 guest guest 38 ceae9513
112 host guest 150 a76dd739
113 host guest 336 743f5082
114 guest guest 106 dcd401eb
115 guest host 71 0c653db6
116 host guest 17 9c328a26
117 host host 132 27515cec
118 host guest 149 98759f46
119 host guest 44 fa0b4e9a
120 host draw 61 3d85bb65
121 host host 14 48682175
122 host guest 26 8c554554
123 host guest 168 78c3c116
124 host host 105 3d37ef4a
125 host host 133 ae5503e2
126 guest guest 47 66d46baa
127 host guest 151 82c975ec
128 guest guest 156 0591ab5d
129 guest host 80 23fc93c3
130 host guest 267 0875aa42
131 guest guest 78 31e16fd3
132 guest host 148 ea8d08b4
133 host guest 35 876b6e7d
134 host host 9 b20aeebf
135 host guest 255 a720a98d
136 guest guest 61 539e32f6
137 host host 104 02136c01
138 host guest 103 9958b48f
139 guest host 135 8152e647
140 host guest 107 70b3e17e
141 guest host 20 6fea3419
142 host host 25 685fc709
143 host guest 40 e92d5877
144 host host 190 49e8846b
145 guest guest 163 30f0a85c
146 guest host 204 025a765f
147 host guest 31 82faa146
148 guest guest 207 07c3bb1b
149 host host 107 437ffe64
150 guest guest 135 615035f0
151 guest host 234 92a368d5
152 guest host 117 cfa0ae53
153 host guest 193 603c2284
154 host host 125 10fdab80
155 host guest 14 a8ff31e3
156 guest guest 119 e8fad235
157 host guest 229 a3dca628
158 host host 199 f055497e
159 host guest 222 2b21db44
160 guest host 16 b4c74d18
161 guest host 50 10539c2d
162 host guest 197 0d42a52b
163 host guest 78 12aed99a
164 host host 119 9ba4dccd
165 guest host 157 992046e7
166 guest host 169 4bc26e97
167 host host 133 e858fc26
168 guest guest 91 1bf96464
169 host guest 38 291d586a
170 guest host 20 c9a5bf9f
171 guest host 17 4f82b93b
172 host guest 265 1e759f05
173 guest guest 265 7d6a6010
174 guest guest 25 7dba027a
175 host host 231 50fc7e9c
176 guest host 30 33231b11
177 host guest 12 21b380fd
178 host guest 148 7759b91f
179 guest guest 105 a2833fe3
180 host host 185 26ed393a
181 guest guest 115 af8d24b4
182 guest guest 162 1cdcc90e
183 guest guest 179 633a9bbe
184 host host 92 05a92654
185 host host 64 103fee03
186 guest guest 8 e230f989
187 host guest 120 104aca94
188 guest host 59 73c287fa
189 guest host 50 ba0bf6d0
190 guest guest 174 c393cd6b
191 guest guest 276 c066168a
192 host guest 25 4d7e4083
193 host host 306 8f537292
194 host guest 260 89df6f3c
195 host host 29 ee2307b7
196 guest host 48 9c98425e
197 host host 316 3150ba71
198 host guest 27 f7f67e15
199 guest host 103 f355a190
200 guest host 111 724670b6
201 host host 119 07d8f420
202 host host 25 ffe408ec
203 guest host 79 8cd99d58
204 guest host 23 faf183d7
205 host guest 48 d0873b6c
206 guest host 15 4f0a0680
207 guest guest 180 a4164f73
208 host guest 43 22fca33e
209 guest guest 146 bfc5ed5e
210 host host 42 9db1e65e
211 host guest 90 0338cc8e
212 host guest 116 ed299545
213 guest host 24 a89c7645
214 guest host 227 6a8886dd
215 guest host 23 0b2d858c
216 guest host 155 7abd6290
217 host host 141 cf00e4c3
218 host host 99 41968a1a
219 guest guest 77 f1004b26
220 host guest 53 9901be76
221 guest guest 229 cb2528b8
222 host host 52 63ea444a
223 guest host 19 5821bdb4
224 guest host 175 e37eb4a9
225 host host 30 0bacf501
226 host host 58 62fe8f88
227 guest guest 212 1bf1876d
228 guest guest 161 24c521e5
229 guest host 112 1532ec03
230 host guest 271 6b074de5
231 host guest 41 e6292da6
232 host host 89 dfcfe5c4
233 guest host 66 8b738de5
234 host host 41 9432ee9f
235 guest host 277 1caef43d
236 host guest 109 3d2d7712
237 host guest 11 4e64d76b
238 guest host 36 5ae3f0b7
239 guest host 52 9f1c3b3b
240 host guest 187 f5fd190d
241 host guest 192 fd08495a
242 guest host 193 b90da6fb
243 host host 98 4fcb5c80
244 guest host 33 f45b483a
245 host host 115 9761f000
246 guest host 7 469e10b5
247 host guest 27 10a82dcc
248 guest guest 194 a607a548
249 host guest 47 bbef6fef
250 guest guest 30 b3d09732
251 host guest 131 ab39df9f
252 host host 238 d44529c5
253 guest guest 46 234d7d62
254 guest guest 147 64368e3c
255 host guest 233 8e14d307
256 guest host 109 a6166295
257 host guest 4 f1399952
258 host guest 57 e80fbee5
259 guest host 331 1bcbf08a
260 guest guest 366 7355c280
261 guest host 153 ad744b4b
262 host guest 176 27cd5003
263 host guest 98 dfaef63e
264 guest host 241 ee3237a6
265 guest guest 131 b29ee2f7
266 host guest 32 f601942b
267 host host 49 fea846ee
268 guest host 24 b605b48e
269 host host 84 701965fd
270 guest host 171 cebb5c58
271 guest guest 257 4d12a322
272 guest guest 130 09914805
273 host host 42 140938a3
274 host guest 117 06ba3d73
275 guest host 148 c5b814ab
276 guest guest 108 b1b90f3d
277 guest guest 33 ddcbc632
278 host guest 94 14d5835f
279 host guest 30 a4520ea2
280 host guest 13 ab5ce11d
281 host guest 19 64c14e5a
282 host guest 13 4e4e6261
283 host host 129 1120a534
284 guest host 22 4363907f
285 guest host 35 7ce4ceba
286 guest host 320 e3af8605
287 host host 334 fa8434aa
288 host guest 219 ebb28042
289 host host 143 f9f7c3f1
290 host host 22 542c4357
291 host guest 231 d97088f0
292 host guest 7 d93f9e5e
293 guest draw 150 d89d5597
294 host host 217 1063f008
295 host guest 98 85ff8ca0
296 host host 119 f2263c24
297 host host 75 3085911e
298 host guest 62 7f8c67cc
299 host guest 36 63d405a2
