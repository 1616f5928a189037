map 1: 209 of 5000 left off, 856234188
map 2: 375 of 5000 left off, 303391220
map 3: 256 of 5000 left off, 949420358
map 4: 260 of 5000 left off, 897441771
map 5: 334 of 5000 left off, 570534302
map 6: 316 of 5000 left off, 720341078
map 7: 226 of 5000 left off, 333908206
map 8: 176 of 5000 left off, 825451690
map 9: 367 of 5000 left off, 163849583
map 10: 199 of 5000 left off, 688444572
map 11: 301 of 5000 left off, 353573029
map 12: 285 of 5000 left off, 409457384
map 13: 294 of 5000 left off, 485088397
map 14: 181 of 5000 left off, 125904879
map 15: 198 of 5000 left off, 332560940
map 16: 195 of 5000 left off, 325295591
map 17: 234 of 5000 left off, 993754798
map 18: 177 of 5000 left off, 599210187
map 19: 337 of 5000 left off, 371785954
map 20: 203 of 5000 left off, 26576670
map 21: 3717 of 50000 left off, 439284872
