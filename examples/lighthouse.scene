picture 480 360 #8fd0f0
answer a lighthouse

# The sky
rect 0 150 480 50 #a8dcf3
rect 0 200 480 50 #c6e8f5
circle 70 62 40 #c9e6d8
circle 70 62 30 #ffd84d
ellipse 165 120 46 13 white
ellipse 150 108 22 15 white
ellipse 178 106 20 17 white
ellipse 430 170 40 10 white
ellipse 424 160 19 13 white
line 2.5 40 160 50 154 58 162 66 154 76 160 #34495e
line 2 88 182 95 178 101 184 107 178 114 182 #34495e

# The sea and a boat
rect 0 240 480 120 #2380b8
rect 0 300 480 60 #1b6ba3
line 3 20 325 35 319 50 325 65 319 80 325 #bfe6f7
line 3 130 344 145 338 160 344 175 338 190 344 #bfe6f7
line 2 150 262 161 258 172 262 183 258 194 262 #bfe6f7
polygon 50 272 126 272 113 288 62 288 #7b3f20
polygon 89 268 89 206 122 268 #fffaf0
polygon 85 268 85 220 58 268 #ff8a4c

# The island
polygon 196 318 222 276 262 254 372 250 418 272 456 320 340 334 #6b625c
polygon 228 274 262 252 372 248 412 270 330 280 #5aa84e
polygon 250 322 272 292 312 300 322 330 #554d48
polygon 366 296 402 284 430 320 376 326 #837a72

# The tower
polygon 310 72 480 30 480 104 #fff4b0
polygon 278 262 292 98 332 98 346 262 #fffdf7
polygon 289.3 130 286.7 160 337.3 160 334.7 130 #d9352c
polygon 284 192 281.4 222 342.6 222 340 192 #d9352c
rect 303 238 18 24 #44302a
circle 312 238 9 #44302a
rect 307 169 10 14 #2c3e50
rect 296 58 32 34 #2c3e50
rect 300 61 24 27 #ffd84d
circle 312 74 8 #fffbe0
rect 284 91 56 8 #2c3e50
line 2 286 91 286 82 338 82 338 91 #2c3e50
polygon 289 59 312 36 335 59 #d9352c
circle 312 34 4 #2c3e50

# What would give it away. Rank 1 is uncovered last.
protect 3 island polygon 194 320 220 274 261 250 373 246 420 270 458 321 340 336
protect 2 stripes polygon 276 264 290 98 334 98 348 264
protect 2 beam polygon 310 72 480 28 480 106
protect 1 lantern circle 312 68 44
