map 1: 207 of 5000 left off, 828020606
map 2: 392 of 5000 left off, 832393471
map 3: 246 of 5000 left off, 313314303
map 4: 265 of 5000 left off, 575742427
map 5: 340 of 5000 left off, 196488665
map 6: 317 of 5000 left off, 553403492
map 7: 224 of 5000 left off, 56379200
map 8: 172 of 5000 left off, 378082941
map 9: 375 of 5000 left off, 823459554
map 10: 202 of 5000 left off, 191276933
map 11: 289 of 5000 left off, 612605737
map 12: 273 of 5000 left off, 488363401
map 13: 307 of 5000 left off, 66280482
map 14: 179 of 5000 left off, 995659693
map 15: 193 of 5000 left off, 30379365
map 16: 190 of 5000 left off, 108558648
map 17: 239 of 5000 left off, 26695815
map 18: 168 of 5000 left off, 540928483
map 19: 334 of 5000 left off, 137837166
map 20: 204 of 5000 left off, 250236947
map 21: 3647 of 50000 left off, 843232752
