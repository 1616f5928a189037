map 1: 206 of 5000 left off, 220906965
map 2: 384 of 5000 left off, 904602138
map 3: 256 of 5000 left off, 766207851
map 4: 261 of 5000 left off, 627668214
map 5: 337 of 5000 left off, 248828042
map 6: 318 of 5000 left off, 114125676
map 7: 230 of 5000 left off, 141925434
map 8: 178 of 5000 left off, 296315057
map 9: 368 of 5000 left off, 840814924
map 10: 200 of 5000 left off, 181898410
map 11: 303 of 5000 left off, 474627039
map 12: 287 of 5000 left off, 965459356
map 13: 293 of 5000 left off, 432027945
map 14: 181 of 5000 left off, 155104511
map 15: 198 of 5000 left off, 764513591
map 16: 201 of 5000 left off, 14195002
map 17: 237 of 5000 left off, 33482937
map 18: 173 of 5000 left off, 822405975
map 19: 341 of 5000 left off, 117169505
map 20: 202 of 5000 left off, 14916461
map 21: 3685 of 50000 left off, 946785826
