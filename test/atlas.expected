map 1: 210 of 5000 left off, 262627955
map 2: 375 of 5000 left off, 303391220
map 3: 256 of 5000 left off, 672877836
map 4: 260 of 5000 left off, 887833679
map 5: 332 of 5000 left off, 648842068
map 6: 316 of 5000 left off, 720341078
map 7: 223 of 5000 left off, 991134418
map 8: 176 of 5000 left off, 909456512
map 9: 367 of 5000 left off, 163849583
map 10: 196 of 5000 left off, 848763634
map 11: 301 of 5000 left off, 725825708
map 12: 285 of 5000 left off, 409457384
map 13: 294 of 5000 left off, 485088397
map 14: 181 of 5000 left off, 125904879
map 15: 200 of 5000 left off, 246204848
map 16: 195 of 5000 left off, 325295591
map 17: 235 of 5000 left off, 258220510
map 18: 176 of 5000 left off, 695572399
map 19: 337 of 5000 left off, 775524926
map 20: 203 of 5000 left off, 26576670
map 21: 3721 of 50000 left off, 386798637
