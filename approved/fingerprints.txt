0 9d3d5dca1e4cfc0e
1 8b9bd6a58cacb756
2 1a83c1bbfb4a86af
3 2b0f9e9b2c9c142d
4 bd9bcd6587842feb
5 d8a21f85075b726a
6 b1cd9d6922387557
7 3bc50046d6119ee8
8 a67d239e43eea47a
9 5d893a4676d56b5d
10 00e6d1db5f548ec9
11 3fc060ed74d49f66
12 5f494872293404dc
13 bd10fe8e3f7a4ae9
14 ace034c54ff35b44
15 b57bbc1935ecf848
16 0cf9205eca57fb8e
17 77bdcade4aa0f1f5
18 f9614263add6b93f
19 e6c40c184b04040d
20 640f1b7895f90cce
21 c17d776b229654ad
22 1f93477b9a91c2d8
23 ee8e4f563ae27f25
24 0380e3a1b9e3c1e8
25 31bca30ec5899143
26 4064d86ba6737b70
27 fe7a8370b3fffb07
28 eeb7192d90862805
29 d8f696433d13668b
30 a34cf655affdebf5
31 ed0e7951a850a2ee
32 81193573ac65349e
33 056f6932419584ed
34 f8d0132bc786753a
35 00612e45c37e806a
36 67e3c8b49d77ffc5
37 f59c969f0e4b3464
38 1d195df8e19172e5
39 c82e485c923f9a55
40 bd6c97420357f94c
41 5d99e1a93eadb82d
42 a38b4ecda5cb956a
43 cad172322efadc25
44 47ce4a392feb6265
45 e319741fef773d9b
46 26682a977e392394
47 68949fddc6a5d550
48 46bdeb839676c3f9
49 e7a7bc835d4bf3b7
50 e0d8a01992be4721
51 eba992f8ffb7df0f
52 20534b9220b18552
53 fe09dcaec619715d
54 8463b6452d1af39a
55 35c95e56445870ce
56 5b408862aebc807f
57 da8daba64677863c
58 3cdf4c060c217ca0
59 5d66be5163e685cf
60 6be0ecb7c1a45146
61 097bbe6c78ac1893
62 9b24cdb3e65c1a50
63 9418528baf6fe1bf
64 72d02a95ad99f15d
65 7ace28b08fae8e8e
66 4c075ae8d3c3b324
67 f602b16eaeb2b3b7
68 f067b2fe23febb9d
69 9a7da194255ed7e3
70 e6af1c8e2c2e8149
71 f0431dfe37919d30
72 98e4abdca808f713
73 7aa073555ce5c7f9
74 c7ffde9693493c3a
75 83e885941ba38552
76 e44720b29f599e0a
77 eb0eac5387d05a72
78 5abfe13b498b37cd
79 13991d0935ebdf1d
80 5f891c7cc646d38e
81 120bf2b951d81e36
82 3297bb24666d7ac9
83 83a66ac479362ae1
84 46916228513fb012
85 b5955e61bc5d9f29
86 231524efd6521540
87 bd23b0962af9f234
88 bfa30005fb7b40f4
89 5a436f0eeb9dcbba
90 34ab572e2866bb9a
91 fe941b765c0782b8
92 24ada94ce0b73352
93 6e49cbf52f2bde22
94 27d5d4ee89e29cba
95 780eda79d36fe097
96 6cba9b3b2971f36e
97 db2da01db3c57788
98 8f66bc928d60ef7b
99 dca7a7cae01a1cb3
100 b6dc09194c5d217c
101 b019d895406eb806
102 06ca6a45c542e6cd
103 0632c7c2a1843d24
104 8f0dbd300c27248f
105 8d889026b1016a1d
106 eb9947c46c8f4047
107 7ff3bbf0eb5fe0b0
108 4b9fceaad6575fec
109 639b4f950c1bf814
110 550d9228717542f3
111 09e165520b76e5c0
112 50c7464a7270d041
113 a5ae6e913e037dab
114 81959cb24b68e379
115 b74100ad73641d0c
116 f7cb4ec77e3b29d4
117 a712546d4900c681
118 90b2c3f2f596eb08
119 d75b49f286a9229a
120 a7c02b6dce0b0306
121 82b5954bd7313da0
122 0bad78f0e90a5cbd
123 cb87772c45e450c8
124 474f54421913c8ef
125 5caf6342ef53e6eb
126 cd5f34e39422a897
127 5561eff9496f2b4b
128 4971efa18d9ae513
129 51e150941b0c285a
130 b156bab31da573a4
131 eaebabb3de0178e3
132 66c315c8d104ad13
133 a5f422b26f85356e
134 5bb3242add2794f6
135 7a6f883ae724b584
136 50270c1a3cc20037
137 ac581fa0d8b0226d
138 af020b503847aa08
139 902c246b5dd55ae5
140 3e9c3173c66708c5
141 9362b632283af090
142 41a73134cd3b58a8
143 9993af4a62b34c88
144 8852049a672a4164
145 f1336708d76754b9
146 3ab4eb40be4aed6a
147 0b857a94192a1772
148 fd19b55ac8ac854b
149 439089e4218e2708
150 c2c02c3853467427
151 3723045835151f0e
152 464f36421a370595
153 817d8f6747aea556
154 6036354677dbdbb1
155 bd8b1d0fe76c568b
156 6d149a80dfaa405a
157 1eea2d4e9b8c1736
158 88d659c8a0670f78
159 8bb1bc957e02ec09
160 254d896a98ab5ea2
161 442d2900e0fed829
162 957d9b3ebf7d9eb6
163 32b77a611ba8efab
164 c50cf22c3f7666ae
165 db494b13340fd3c0
166 74efc95f0b174970
167 85f227c544c94954
168 c5d4335267afe580
169 35b9016488783557
170 9fa21a37369d8cb6
171 f83457c9e4774008
172 2096dbf42c04d58a
173 549492c9d1ac1d5f
174 5849248030bdc464
175 86a8a6092cb28fc9
176 5a899dcb182b2272
177 daccc827e4580478
178 52f50f14c9df1356
179 1e34fb51d57935f7
180 7678dbc56e23db6a
181 6b1cec8f9b60e17a
182 4b84ed422d642a45
183 459213ec6eeededb
184 29f175f5b8a7f886
185 a67f8d332a2a6666
186 7d0d5248321b0558
187 46539fe354867f01
188 23e58bc87c2531a4
189 4104488d0d47e131
190 f57ecbfd5e2e8a8c
191 b28a60fac90f0e02
192 1efc9a1a5355e4c5
193 25e273e44f0f8f24
194 6dab433cf87c656a
195 304a76eb58e9e8b9
196 b9527e963a3db9f4
197 7b52d28f759e53bb
198 c36593632ca063fa
199 f92266b824b2dec6
200 04825cb680e90719
201 4a162cc09ebbc844
202 249d3cab903a78d1
203 47305e8624f1f495
204 1a46f7d30a0fa500
205 a2cb7868f8395d70
206 58a2f36b5d4cbc1a
207 a7c63b1ed9ab43f9
208 f1788721c73905ca
209 653b1e563b7a9185
210 54497742270ae4ca
211 84b8e13c6d7feb3a
212 ee01bc7809800e1d
213 11c24745cb1c6421
214 cc848094305dbf58
215 6032356f5bf5ef85
216 b01f8ffb0a9fc75c
217 cd863ecb7132619a
218 4e48863f73a66ef1
219 689774e82b805272
220 1f9816eae6c21102
221 a709f9d8814f2990
222 5f6409e18508dd6d
223 839a5746d2795aaf
224 a8d40970d98fe745
225 b49c05f5f6a46432
226 ad5b26a9e464116c
227 db63f1effe439b8e
228 3e813ce7e58be0d6
229 120d13eef6c7ec28
230 01afcd992eee0b09
231 808351a5a158e292
232 00fd2ef27f7c4cfe
233 734efaff003fc9e5
234 2a983a2437bc9402
235 2b4b5adb7a5a0dbf
236 7de1082b293f92ac
237 0be7e06fc21dc3d6
238 a6b7c5dc6d8a9151
239 611481a9f840818a
240 0b606040af04e4b0
241 a6c9964ceb57cd12
242 66f068b6428c0f79
243 88e7258e833d2e54
244 10c93470a1f19cc6
245 8ea920a6ce97e6e7
246 b8f32656be9a04f6
247 7c2969735cc1a38d
248 32f855d1804ea916
249 a19a5c84a60d0dbf
250 53de601112db30e5
251 c40b8c2c1f4bc3dd
252 853aaade94cb7ffa
253 b06924ffeb0d0d78
254 584f4b8e1efd058c
255 54e7a7b7de1dfb6b
256 147d845dadcab0e6
257 e8faef159249f55b
258 ed2d3fb81c5a74b7
259 271e454c6657dd8e
260 abb2038642e15ba2
261 edc244339922b297
262 f04c3162b0af86f8
263 6cfc183e0deb9577
264 0ef6cd8d9e080554
265 4267a4c9601d7fdf
266 c03c758d9e43a157
267 dbc8e8c1409e291c
268 ac3227d4e143ff8f
269 0caa3213a040add3
270 d2d08ff2c754c22a
271 161bef982675e2a2
272 692215a11368362c
273 ab7295c090021f95
274 0f7697ac7c907204
275 71047c5e5f834e5f
276 95f25bdb5eedd882
277 0568318050f0ff90
278 f9926439aeb89b08
279 7e13790932015454
280 d189a080bebe2958
281 156f6ca943de66b5
282 90e62e3c70e918cf
283 c614182c497e1204
284 ec35e203467ae897
285 71bdc848564c3c44
286 d3bcd94c27d51888
287 c4503ee757e63a1a
288 fb590df795b4d5d3
289 2823f05f5582da6e
290 f0e665c08ab7e3cb
291 26e82a8a69f9feb9
292 a3eba413ca3628c0
293 4d6ac5770f4844e1
294 d0b0d04e50532d68
295 ed6a0a4d3bac872a
296 4ef5da0502a3deea
297 4ba92c8117596e42
298 581f51cbfabd6bd7
299 1f1d9e6e25172951
300 22efc33b33095b7f
301 e15c94c489099c9f
302 3c9f767fcb64f2fb
303 d8ac0e0c21247e13
304 8dacac8d1fb7a2de
305 08cef8624bfac370
306 d5bf1d516c358a77
307 030367a0b3038779
308 5069b19efc367931
309 03f580132c362be4
310 5f8a951015487b5f
311 fff3d55c09b37ae1
312 c13339247af12f89
313 57565b6c6059bb06
314 aa60e8a555520bd1
315 aa809f7c3fd045ae
316 b2578e0f85aadeb2
317 841e4d8ddeebb895
318 3d6bd03cdec833ff
319 611205488b8e12df
320 a704ee93d54cb14b
321 3f911c51ff1870a7
322 0c4959d8862b422a
323 dd5e194bbb8096c2
324 267fd3b79cf6f735
325 bf5321195d52fe78
326 b02aa6736586d92b
327 258b98f0dbd27102
328 b629c9ab994e4536
329 7ec6fbbf8635c7b6
330 b20bf04f106eb085
331 25d87bc9f6827588
332 ba19ad804f15b7d3
333 285aa3f3628ab90a
334 8df1451980b8b30a
335 9452d5fb2aa0e264
336 dafac3da61f10576
337 c1af66aa87e4387c
338 5155e659d5c44afd
339 9fe7476d7fec15b5
340 735a9c1e33c5093a
341 92f616a1fdf0f8b3
342 c12d5156367d9500
343 daab09f027f43ffa
344 1b4bf3537a961c13
345 1b5355862545613f
346 9a8165f490940ccd
347 5669c746378fb045
348 c9ae3e169ccbc467
349 6b220797e6d9f634
350 080bda9f3b49f598
351 f6b65d44ed195ea7
352 8f6325af6f77a113
353 3cb3f75f1069e23c
354 7128bc8992d4f233
355 56924629fff2d796
356 978ca8ad64b8f17a
357 7866f1ae92de867a
358 2fc4a83ff01fcded
359 98b1aa726c8d7002
360 5aa65f06963ffa9b
361 8895485cd7008c2c
362 3aa092fa311237fc
363 bfb92083fca3272a
364 d649249ccd4c6b00
365 09af0f7dd8de0770
366 83afa55935febec6
367 55c25e5daeda0063
368 d3fde3f82ab67ac6
369 c83a64d185146ae0
370 f06e786982d8134c
371 9c58a624cd0f3220
372 3241ee71b2cece64
373 77ff7b611110bac0
374 2cdbe0c99d1cf630
375 d8884cd995ce98ac
376 3a3c1515464533ae
377 a757a9a8a9199133
378 5298840621e7d690
379 9a92a6a002a8e6e6
380 86d4777c6024a96e
381 560be08332cda7d9
382 216848498e2bee3d
383 ab5c574156fa9cb5
384 c2d5b51908385056
385 e67883dd5b75abb8
386 7a16ccfaf539d521
387 aee88bebf47d9b1b
388 bfabb6bba12511d9
389 135985aad565c4fa
390 8531d825e16066c3
391 2d42eec3692edc8a
392 a973783766d76e88
393 9171c88a1abebbce
394 4a7b001c0eb03ed6
395 b7114f337e5b1c61
396 20a3670c72157705
397 27cc3ff97e3a1ea6
398 e8806417b4d53eae
399 c7c3ad9a31a70a7c
400 54f95ca5328e441e
401 f2b219edb85a3db1
402 8959c26740af2fc5
403 fb9e85b16ebb2c56
404 48948d4fd95bed8a
405 ca46a28edc6dd059
406 4115a91ed99a6867
407 cee7c9f5293b3a2b
408 e22c79b3fad6329f
409 6b70193aab525ffd
410 cde6c6aa5da36247
411 0ceebbe4af226a51
412 8df5da120a9781b7
413 de52a4454a2178eb
414 e8118d8089edaa33
415 7ed2ea18b07439a5
416 82d298fa7e221359
417 cb8ffe5f0abca3a7
418 4f0ba5aaa65f925e
419 bb7198c85ecbf001
420 5f7bfc9b00844403
421 3079db76f9f4c35b
422 84e7f1ab657c97b8
423 276fdb997230bbaa
424 401f4e45e6545ef1
425 7f4c93cae12f837a
426 f7041078f06621ec
427 7926ac367ce48373
428 0cb4a98a08a56efb
429 3d502573ecac8a1e
430 d56e7355b85b4728
431 e240d447fa57b2d6
432 3a26e355c4c350a5
433 32deec69f7d8a2dc
434 216f73aa8dddf85f
435 db37bdc2644e321b
436 ab6e32a517d63c8e
437 a8c3b37ade5ef045
438 2c1b5561da623fa8
439 36a75a42c1296e0e
440 a7a7f1bcbf537da1
441 eaa8a915777cefd9
442 d2bdab1ac474ca74
443 c96fd8ca2ba65397
444 0d09512dde54b8da
445 d75511395d08977a
446 ed16d973a7ef8ee4
447 55fe19b41fcf8ffe
448 87491d95dc3a8545
449 dd310e4cb90762f3
450 35d34473e5476aca
451 67d857dc0e392c05
452 b811023d2d43ba8f
453 951ab14469dd242c
454 4291c0ccdf10ffa8
455 a5b30f73cebcbb10
456 d871e82f329494ab
457 9d983f3cb939e5f5
458 8c8877a6c13c4430
459 628198db91b95004
460 6a8f59126019a3c6
461 2b507abfb65024f1
462 6869346adbefe018
463 0000000000000000
464 d1a9b6b23f8cee23
465 87d60c7d4742c0c0
466 4bb8b94484f49c52
467 0000000000000000
468 6b9d53cb9c3ed60d
469 0a6c00f4825cbc88
470 cbb228976b966a1f
471 4f6c864d6d1742d8
472 5daa444c83bdc772
473 efb826b3c9110e18
474 cf36b011f3833be4
475 22e6e181b668491a
476 72ded74750d05dd0
477 782c48aa8f6cf18f
478 7588a596ebe3510b
479 30a3b2b2da63394a
480 9531683cc18e2ce0
481 39938238fa1aab85
482 c4aac04c7d3bd7c2
483 3c51cad70212733b
484 834b0eed4f1e6efd
485 7171cd750bb8b5af
486 6df7fdfd4b8eb2f4
487 89f13437db910327
488 354ffba16113e8bc
489 b9b9fc9e27370244
490 6592c8554374c788
491 327d489b4bde5dbc
492 48905ccbb3d056d0
493 3d1f1482a518e45c
494 1ab419375825e51b
495 2f5c1030d08141fc
496 dc2e1e9bba4a4fae
497 2398053025148e9f
498 ca2a4e14373a0d9d
499 de39d9bbda153654
