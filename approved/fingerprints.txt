0 9d3d5dca1e4cfc0e
1 8b9bd6a58cacb756
2 e7c81d103159c447
3 c742883af6e0588f
4 bd9bcd6587842feb
5 d8a21f85075b726a
6 b1cd9d6922387557
7 f7ba9d674eccdc45
8 fb5022dfc555d70d
9 5d893a4676d56b5d
10 00e6d1db5f548ec9
11 9339c6d29b9a7bb2
12 5f494872293404dc
13 bd10fe8e3f7a4ae9
14 ace034c54ff35b44
15 b57bbc1935ecf848
16 5e32adb78c3cb9c6
17 77bdcade4aa0f1f5
18 f9614263add6b93f
19 e6c40c184b04040d
20 640f1b7895f90cce
21 c17d776b229654ad
22 424d427a217482ea
23 ee8e4f563ae27f25
24 0380e3a1b9e3c1e8
25 ad8ef81ef47af8fb
26 949eca0175f81d94
27 f2c5393b0a621964
28 eeb7192d90862805
29 5b0342dc6d82c153
30 a34cf655affdebf5
31 ed0e7951a850a2ee
32 81193573ac65349e
33 056f6932419584ed
34 d7a22078bc28d45a
35 00612e45c37e806a
36 67e3c8b49d77ffc5
37 f59c969f0e4b3464
38 1d195df8e19172e5
39 b2b7ca4ae30816d1
40 d18057d8a1cdf482
41 5d99e1a93eadb82d
42 25db18b103cb99bd
43 cad172322efadc25
44 47ce4a392feb6265
45 e319741fef773d9b
46 26682a977e392394
47 2190ea95be36a54e
48 46bdeb839676c3f9
49 aee8dad60b67f708
50 138d3a6faa4144fd
51 9da9e49df3b190e9
52 ca6700335dc0f749
53 1d4c2c21c911b732
54 8463b6452d1af39a
55 c258e546a8e0a885
56 5b408862aebc807f
57 380d7521a3a83804
58 fca8d4d32bf38984
59 5d66be5163e685cf
60 6be0ecb7c1a45146
61 e20d355207a6aa71
62 4c5b3857a3f55a87
63 4f501d9be38899a2
64 8e5ddd6508dc026b
65 b766b6afb5f68477
66 edd3bcb30e05f833
67 f602b16eaeb2b3b7
68 f067b2fe23febb9d
69 9a7da194255ed7e3
70 0882bedcbd0c9e79
71 f0431dfe37919d30
72 98e4abdca808f713
73 7aa073555ce5c7f9
74 c7ffde9693493c3a
75 83e885941ba38552
76 533482b47d1709e2
77 eb0eac5387d05a72
78 5abfe13b498b37cd
79 13991d0935ebdf1d
80 25272428b3787a53
81 e7eb002474cfcc80
82 9609f172c21f6960
83 6265ecc057de21a6
84 46916228513fb012
85 b5955e61bc5d9f29
86 231524efd6521540
87 dbe570b1f0eb5e1c
88 bfa30005fb7b40f4
89 e0ddbc9dbd9bbb01
90 4942fa10132187bd
91 4138e53861363b90
92 24ada94ce0b73352
93 12b3bb94aa376ebb
94 27d5d4ee89e29cba
95 48b4294788744949
96 7a83962c9453ca9e
97 db2da01db3c57788
98 6a6c9893c764bd23
99 81d67fce8fe77a1c
100 b6dc09194c5d217c
101 b019d895406eb806
102 017e6cc5dc82c680
103 0632c7c2a1843d24
104 8f0dbd300c27248f
105 2ff74dde79de3a1d
106 eb9947c46c8f4047
107 7ff3bbf0eb5fe0b0
108 976162e2870e4b7e
109 639b4f950c1bf814
110 550d9228717542f3
111 374ed3475c83b11d
112 3deae36935006cc8
113 a5ae6e913e037dab
114 5be6865b764a1319
115 cf57de527a2ddb53
116 f7cb4ec77e3b29d4
117 3f0d93655ba1a234
118 90b2c3f2f596eb08
119 d9db16cbf81ba33e
120 a7c02b6dce0b0306
121 82b5954bd7313da0
122 92ed5c7e76eadc9b
123 cb87772c45e450c8
124 474f54421913c8ef
125 5caf6342ef53e6eb
126 cd5f34e39422a897
127 cfa642f23d08c0b5
128 bfdbd52a6c946720
129 51e150941b0c285a
130 b156bab31da573a4
131 3f863238cc7567ce
132 66c315c8d104ad13
133 a5f422b26f85356e
134 5bb3242add2794f6
135 7a6f883ae724b584
136 50270c1a3cc20037
137 bff1fa482423c078
138 f74c3af9fc5bf4d3
139 902c246b5dd55ae5
140 3e9c3173c66708c5
141 ba76e2368619d1d2
142 41a73134cd3b58a8
143 215c6cdaf6173599
144 8852049a672a4164
145 f1336708d76754b9
146 3ab4eb40be4aed6a
147 0b857a94192a1772
148 fd19b55ac8ac854b
149 eccf4694f3ee0e0c
150 3b86120268001c42
151 b981725333f3e1ad
152 3725d65705e33d29
153 817d8f6747aea556
154 6036354677dbdbb1
155 f65337fce77b8cce
156 fac5c9a8a8560859
157 1eea2d4e9b8c1736
158 88d659c8a0670f78
159 8c25dbe69c79904a
160 254d896a98ab5ea2
161 442d2900e0fed829
162 957d9b3ebf7d9eb6
163 32b77a611ba8efab
164 f34dc966eb5b1fc6
165 db494b13340fd3c0
166 74efc95f0b174970
167 2cf9963dd5893751
168 9e3d86edf11ddbb8
169 35b9016488783557
170 edcb56535aebae5c
171 c9f6bc07cb1d3df1
172 2096dbf42c04d58a
173 525625879bd76b4d
174 992aea558b5f82e7
175 86a8a6092cb28fc9
176 5a899dcb182b2272
177 daccc827e4580478
178 52f50f14c9df1356
179 dff140a67e404efb
180 e39b02243a921758
181 7a9c33e7c6b48101
182 4b84ed422d642a45
183 459213ec6eeededb
184 29f175f5b8a7f886
185 b3e604df16a14e1a
186 7d0d5248321b0558
187 19a2a1f9b3f8a226
188 23e58bc87c2531a4
189 4104488d0d47e131
190 2c513def0c37d234
191 7f9e24372f157436
192 1efc9a1a5355e4c5
193 8cb8d6dc70984dc2
194 5d413dce56503838
195 304a76eb58e9e8b9
196 fb4e3b94950c54e8
197 7b52d28f759e53bb
198 c36593632ca063fa
199 f92266b824b2dec6
200 04825cb680e90719
201 4a162cc09ebbc844
202 249d3cab903a78d1
203 47305e8624f1f495
204 1a46f7d30a0fa500
205 a2cb7868f8395d70
206 377c9d180cc0ef44
207 a7c63b1ed9ab43f9
208 f1788721c73905ca
209 653b1e563b7a9185
210 54497742270ae4ca
211 48d6d32ab7e09308
212 3f59d9f12b52fe2a
213 a3a4b7d8857e640b
214 cc848094305dbf58
215 6032356f5bf5ef85
216 b01f8ffb0a9fc75c
217 cd863ecb7132619a
218 4e48863f73a66ef1
219 689774e82b805272
220 eadb6089da5daa5b
221 e221c63cd73731fe
222 5f6409e18508dd6d
223 e699eab371e4fe79
224 132f70f76b89640a
225 0f1408bdaf1dfe94
226 ad5b26a9e464116c
227 db63f1effe439b8e
228 3e813ce7e58be0d6
229 acf41b47f82e3463
230 2f8d9686a8f7918b
231 808351a5a158e292
232 00fd2ef27f7c4cfe
233 734efaff003fc9e5
234 2a983a2437bc9402
235 cebdf426f07efbf2
236 7de1082b293f92ac
237 0be7e06fc21dc3d6
238 a6b7c5dc6d8a9151
239 611481a9f840818a
240 0b606040af04e4b0
241 a6c9964ceb57cd12
242 a52860fd8b92c86f
243 88e7258e833d2e54
244 10c93470a1f19cc6
245 8ea920a6ce97e6e7
246 bbbbc72d99d9a604
247 7c2969735cc1a38d
248 32f855d1804ea916
249 6e6509bf8b3a0662
250 53de601112db30e5
251 3bae0af1c03718a0
252 853aaade94cb7ffa
253 b06924ffeb0d0d78
254 278531962f69b234
255 4e54d42a22e80b83
256 147d845dadcab0e6
257 e8faef159249f55b
258 ed2d3fb81c5a74b7
259 271e454c6657dd8e
260 d35e63c1fa3f6224
261 e739bb311fe4c9d8
262 f04c3162b0af86f8
263 ca197e473fee26f2
264 0ef6cd8d9e080554
265 4267a4c9601d7fdf
266 c03c758d9e43a157
267 a567383a2bc40c09
268 ac3227d4e143ff8f
269 44088d0d2871e90e
270 d2d08ff2c754c22a
271 161bef982675e2a2
272 f4967031ae2cfdbe
273 ab7295c090021f95
274 0f7697ac7c907204
275 71047c5e5f834e5f
276 95f25bdb5eedd882
277 0568318050f0ff90
278 62d17d0ad0961adc
279 7e13790932015454
280 d189a080bebe2958
281 156f6ca943de66b5
282 2d93357e4b4b7a44
283 c614182c497e1204
284 139b18ea80b86816
285 71bdc848564c3c44
286 d3bcd94c27d51888
287 e0dfa016ad1dc5b0
288 fb590df795b4d5d3
289 9d5929a5c1eefa9d
290 2da7ca37b38615bb
291 26e82a8a69f9feb9
292 6341caa82fc9c7d1
293 4d6ac5770f4844e1
294 5faa07dd744fc82b
295 ed6a0a4d3bac872a
296 7e4bd9f39e63ca30
297 4fabb7479881ed42
298 581f51cbfabd6bd7
299 3b75348217184eb1
300 22efc33b33095b7f
301 71e621cc7a75f5c8
302 3c9f767fcb64f2fb
303 d8ac0e0c21247e13
304 8dacac8d1fb7a2de
305 08cef8624bfac370
306 d5bf1d516c358a77
307 030367a0b3038779
308 5069b19efc367931
309 03f580132c362be4
310 5f8a951015487b5f
311 fff3d55c09b37ae1
312 c13339247af12f89
313 89e5051348b80407
314 aa60e8a555520bd1
315 acf881441fad183b
316 b2578e0f85aadeb2
317 841e4d8ddeebb895
318 3d6bd03cdec833ff
319 611205488b8e12df
320 74052697677b0340
321 706ae949e10e1999
322 7ffb16e470880100
323 dd5e194bbb8096c2
324 3b12ca82714cf775
325 bf5321195d52fe78
326 c2da5a812a4afc7e
327 258b98f0dbd27102
328 b629c9ab994e4536
329 7ec6fbbf8635c7b6
330 b20bf04f106eb085
331 25d87bc9f6827588
332 7084238523750bd3
333 9e16316f5efe95d7
334 8df1451980b8b30a
335 9452d5fb2aa0e264
336 dafac3da61f10576
337 eb48dba51c5aacc9
338 5155e659d5c44afd
339 0ba37befd66ae6ef
340 6922b5928618422b
341 92f616a1fdf0f8b3
342 c12d5156367d9500
343 daab09f027f43ffa
344 1b4bf3537a961c13
345 0c8cd960482941ce
346 9a8165f490940ccd
347 5669c746378fb045
348 c9ae3e169ccbc467
349 6b220797e6d9f634
350 080bda9f3b49f598
351 f6b65d44ed195ea7
352 8f6325af6f77a113
353 3cb3f75f1069e23c
354 7128bc8992d4f233
355 ef14f2ca54db2d7c
356 b64480a78f46e38a
357 83bd6c42a297cca6
358 2fc4a83ff01fcded
359 9f667826c87875fc
360 5aa65f06963ffa9b
361 8895485cd7008c2c
362 3aa092fa311237fc
363 bfb92083fca3272a
364 d649249ccd4c6b00
365 09af0f7dd8de0770
366 83afa55935febec6
367 55c25e5daeda0063
368 d3fde3f82ab67ac6
369 c83a64d185146ae0
370 f06e786982d8134c
371 9c58a624cd0f3220
372 9d256750861b9d8e
373 e724b0afce264d87
374 2cdbe0c99d1cf630
375 d8884cd995ce98ac
376 57a08326c93f7187
377 b571b77bbc6d4d29
378 6ef16d15cb96d659
379 9a92a6a002a8e6e6
380 86d4777c6024a96e
381 560be08332cda7d9
382 216848498e2bee3d
383 ab5c574156fa9cb5
384 c2d5b51908385056
385 e67883dd5b75abb8
386 7a16ccfaf539d521
387 aee88bebf47d9b1b
388 bfabb6bba12511d9
389 135985aad565c4fa
390 b6061cf89bd667f4
391 2d42eec3692edc8a
392 a973783766d76e88
393 06b63d0624b1203c
394 4a7b001c0eb03ed6
395 b7114f337e5b1c61
396 20a3670c72157705
397 27cc3ff97e3a1ea6
398 e8806417b4d53eae
399 8fbedc4761542c21
400 54f95ca5328e441e
401 f2b219edb85a3db1
402 3d373f67a3206615
403 fb9e85b16ebb2c56
404 c8f1b667d90bec2b
405 ca46a28edc6dd059
406 d054e68b5135f07a
407 b59357a5e1c89aa5
408 e22c79b3fad6329f
409 92fa245dc07945d6
410 cde6c6aa5da36247
411 1ec1f0468a77be06
412 cdd5709b0bca025c
413 de52a4454a2178eb
414 338a1dc57da95738
415 7ed2ea18b07439a5
416 1917922c6c2c83d5
417 cb8ffe5f0abca3a7
418 4f0ba5aaa65f925e
419 bb7198c85ecbf001
420 5f7bfc9b00844403
421 3079db76f9f4c35b
422 7400bf232c5d2c8c
423 276fdb997230bbaa
424 401f4e45e6545ef1
425 02d91fda18787305
426 f7041078f06621ec
427 7926ac367ce48373
428 c521f1ff5bffa30b
429 3d502573ecac8a1e
430 d56e7355b85b4728
431 0042d2044a04d0f4
432 795dbb8b6cad7fd7
433 32deec69f7d8a2dc
434 216f73aa8dddf85f
435 40df5f856cb56c6b
436 16e887be134e3890
437 a8c3b37ade5ef045
438 bf2e8afe19bf5b49
439 36a75a42c1296e0e
440 a7a7f1bcbf537da1
441 eaa8a915777cefd9
442 68dfff219e4cff50
443 3996b5e96f3148dc
444 0d09512dde54b8da
445 1c5a104a2005bd8b
446 ed16d973a7ef8ee4
447 55fe19b41fcf8ffe
448 87491d95dc3a8545
449 dd310e4cb90762f3
450 35d34473e5476aca
451 67d857dc0e392c05
452 1ab563f78c68465f
453 951ab14469dd242c
454 52d9e14ffb291fc6
455 a5b30f73cebcbb10
456 d871e82f329494ab
457 9d983f3cb939e5f5
458 a32696c3fcc1a75c
459 d8f613465d7511e1
460 6a8f59126019a3c6
461 2b507abfb65024f1
462 37aa0916c74e3f49
463 0000000000000000
464 32f7faa16872e194
465 87d60c7d4742c0c0
466 4bb8b94484f49c52
467 0000000000000000
468 6b9d53cb9c3ed60d
469 0a6c00f4825cbc88
470 cbb228976b966a1f
471 86ea048e077fd091
472 5daa444c83bdc772
473 1712f7c4499c490e
474 af2ed9492fdbb903
475 22e6e181b668491a
476 0bc22bff4939d29e
477 782c48aa8f6cf18f
478 7588a596ebe3510b
479 30a3b2b2da63394a
480 181318d1f50de67c
481 a71317b704a84179
482 c4aac04c7d3bd7c2
483 3c51cad70212733b
484 834b0eed4f1e6efd
485 7171cd750bb8b5af
486 94c3ec0a01343d08
487 89f13437db910327
488 e258a8d7d2a25354
489 b9b9fc9e27370244
490 6592c8554374c788
491 327d489b4bde5dbc
492 48905ccbb3d056d0
493 3d1f1482a518e45c
494 1ab419375825e51b
495 e272ad74b2255cbc
496 dc2e1e9bba4a4fae
497 2398053025148e9f
498 762628e472e64d12
499 de39d9bbda153654
