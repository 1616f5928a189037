map 1: 211 of 5000 left off, 664770449
map 2: 377 of 5000 left off, 118008438
map 3: 257 of 5000 left off, 433584498
map 4: 262 of 5000 left off, 224393754
map 5: 334 of 5000 left off, 894380268
map 6: 316 of 5000 left off, 625681251
map 7: 224 of 5000 left off, 63672376
map 8: 180 of 5000 left off, 693427434
map 9: 368 of 5000 left off, 403296639
map 10: 191 of 5000 left off, 316638337
map 11: 299 of 5000 left off, 225802667
map 12: 285 of 5000 left off, 839592086
map 13: 294 of 5000 left off, 485088397
map 14: 182 of 5000 left off, 920182906
map 15: 200 of 5000 left off, 246204848
map 16: 196 of 5000 left off, 942455554
map 17: 235 of 5000 left off, 186288227
map 18: 177 of 5000 left off, 286844382
map 19: 338 of 5000 left off, 852241029
map 20: 204 of 5000 left off, 66262933
map 21: 3723 of 50000 left off, 258953601
