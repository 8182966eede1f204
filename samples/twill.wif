[WIF]
Version=1.1
[WEAVING]
Shafts=7
[WARP]
Threads=7
[WEFT]
Threads=6
[THREADING]
1=5
2=4
3=3
4=2
5=1
6=4
7=6
[LIFTPLAN]
1=1,4,5
2=3,4
3=2,3
4=0
5=1,2,5
6=7,5,4,1
