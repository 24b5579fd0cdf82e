# The first line gives the width, the height and the background.
picture 320 240 skyblue
answer a house
rect 0 180 320 60 #4a9c48
rect 110 110 100 80 wheat
polygon 100 110 160 60 220 110 firebrick
protect 2 walls rect 110 110 100 80
protect 1 roof rect 100 60 120 50
teaser circle 50 180 25
