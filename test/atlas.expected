map 1: 205 of 5000 left off, 346495922
map 2: 385 of 5000 left off, 110057592
map 3: 260 of 5000 left off, 345727881
map 4: 258 of 5000 left off, 515301998
map 5: 335 of 5000 left off, 851369857
map 6: 316 of 5000 left off, 384737289
map 7: 230 of 5000 left off, 73125098
map 8: 178 of 5000 left off, 424704268
map 9: 371 of 5000 left off, 277552799
map 10: 198 of 5000 left off, 630091552
map 11: 303 of 5000 left off, 460267380
map 12: 287 of 5000 left off, 660929585
map 13: 293 of 5000 left off, 851718965
map 14: 181 of 5000 left off, 617247655
map 15: 198 of 5000 left off, 950105371
map 16: 199 of 5000 left off, 144719678
map 17: 237 of 5000 left off, 660298307
map 18: 172 of 5000 left off, 269502680
map 19: 341 of 5000 left off, 684064002
map 20: 202 of 5000 left off, 969757892
map 21: 3698 of 50000 left off, 792611270
