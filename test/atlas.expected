map 1: 214 of 5000 left off, 344307441
map 2: 378 of 5000 left off, 896207704
map 3: 257 of 5000 left off, 758673640
map 4: 262 of 5000 left off, 20382816
map 5: 339 of 5000 left off, 349775479
map 6: 313 of 5000 left off, 789549587
map 7: 223 of 5000 left off, 781407868
map 8: 180 of 5000 left off, 992285998
map 9: 362 of 5000 left off, 938812084
map 10: 191 of 5000 left off, 162917180
map 11: 292 of 5000 left off, 330298386
map 12: 264 of 5000 left off, 292171256
map 13: 297 of 5000 left off, 107928353
map 14: 177 of 5000 left off, 475944557
map 15: 195 of 5000 left off, 437783387
map 16: 198 of 5000 left off, 44799236
map 17: 235 of 5000 left off, 349375988
map 18: 179 of 5000 left off, 89719094
map 19: 340 of 5000 left off, 207195063
map 20: 205 of 5000 left off, 134191637
map 21: 3717 of 50000 left off, 392816654
