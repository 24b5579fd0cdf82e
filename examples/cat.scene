picture 400 400 #35506b
answer a cat

# A window, with the moon in it
rect 24 24 130 150 #e8d9b5
rect 32 32 114 134 #16233f
circle 70 72 22 #fff3c4
circle 80 66 19 #16233f
line 5 89 32 89 166 #e8d9b5
line 5 32 108 146 108 #e8d9b5

# The floor, a rug and a ball of wool
rect 0 310 400 90 #8a5a36
ellipse 220 352 165 34 #b5403c
ellipse 220 352 135 24 #d9704a
line 3 60 362 90 382 130 376 160 390 #7fd1c0
circle 52 344 24 #7fd1c0
line 2 34 334 66 360 #3f9c8c
line 2 44 323 74 347 #3f9c8c

# The cat
line 18 290 335 335 325 356 290 350 252 362 226 #d9822b
ellipse 240 280 68 76 #eb9a3c
ellipse 240 286 34 52 #fbe7c6
ellipse 212 350 22 13 #fbe7c6
ellipse 268 350 22 13 #fbe7c6
polygon 182 146 184 76 232 118 #eb9a3c
polygon 298 146 296 76 248 118 #eb9a3c
polygon 192 126 193 96 215 117 #f2b3ae
polygon 288 126 287 96 265 117 #f2b3ae
ellipse 240 165 68 56 #eb9a3c
ellipse 214 158 13 11 #b9e36b
ellipse 266 158 13 11 #b9e36b
ellipse 214 158 3 10 #20160f
ellipse 266 158 3 10 #20160f
polygon 232 176 248 176 240 186 #c9565a
line 2 224 193 233 196 240 187 247 196 256 193 #5c3413
line 1.5 160 176 208 184 162 196 white
line 1.5 320 176 272 184 318 196 white

protect 4 body ellipse 240 284 74 84
protect 3 tail line 26 290 335 335 325 356 290 350 252 362 226
protect 2 ears rect 180 74 120 56
protect 1 face ellipse 240 174 84 40
