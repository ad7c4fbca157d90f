// A day at sea. The sun crosses the right-hand pages, so a riffle plays them as a flip book.
pages 32
size 148 200
thickness 0.7
stiffness 4
paper #f8f1e0
cloth #1f4463

pause front 0.6
pause 1 1.2
pause 5 1
pause 29 1.2
pause 27 0.8
pause 15 1
pause back 1

draw front
  line #e3bd6a 1.2 12 10 138 10 138 190 12 190 12 10
  text #e3bd6a 13 75 42 A day
  text #e3bd6a 13 75 62 at sea
  ring #e3bd6a 1.2 75 125 42
  polygon #f8f1e0 77 94 77 136 104 136
  polygon #e3bd6a 73 102 73 136 52 136
  polygon #d9593d 46 140 106 140 95 152 56 152

draw inside-front
  rect #d9593d 0 0 148 200
  disc #f8f1e0 72 100 34
  ring #d9593d 1 72 100 30
  text #1f4463 7 72 97 Ex
  text #1f4463 7 72 110 libris

draw 1
  text #1f4463 8 78 60 A day at sea
  line #d9593d 1.2 50 72 106 72
  text #555555 5 78 86 In fifteen hours
  disc #f2b63c 78 132 20
  rect #f8f1e0 50 138 56 20
  line #2f7f9e 2 42 140 51 136 60 140 69 136 78 140 87 136 96 140 105 136 114 140
  line #2f7f9e 2 60 149 69 145 78 149 87 145 96 149

draw 2
  disc #f2b49b 70 78 42
  ring #1f4463 2.5 70 78 42
  line #1f4463 3 70 42 70 78 82 99
  disc #d9593d 70 78 4
  text #1f4463 8 70 150 Cast off
  text #555555 6 18 190 2

draw 3
  rect #f2b49b 16 12 122 110
  disc #e8552f 36 118 13
  rect #5d7fa0 16 122 122 54
  polygon #ffffff 41 88 41 132 63 132
  polygon #f2b63c 38 98 38 132 22 132
  polygon #b8402a 19 135 65 135 56 146 26 146
  text #555555 6 130 190 3

draw 4
  disc #f7cfa4 70 78 42
  ring #1f4463 2.5 70 78 42
  line #1f4463 3 70 42 70 78 70 102
  disc #d9593d 70 78 4
  text #1f4463 8 70 150 First light
  text #555555 6 18 190 4

draw 5
  rect #f7cfa4 16 12 122 110
  disc #e8552f 43 98 13
  rect #4f86a3 16 122 122 54
  polygon #ffffff 46 88 46 132 68 132
  polygon #f2b63c 43 98 43 132 27 132
  polygon #b8402a 24 135 70 135 61 146 31 146
  text #555555 6 130 190 5

draw 6
  disc #f3e2b8 70 78 42
  ring #1f4463 2.5 70 78 42
  line #1f4463 3 70 42 70 78 58 99
  disc #d9593d 70 78 4
  text #1f4463 8 70 150 A fair wind
  text #555555 6 18 190 6

draw 7
  rect #f3e2b8 16 12 122 110
  disc #f9d54a 49 80 13
  rect #3f8aa6 16 122 122 54
  polygon #ffffff 51 88 51 132 73 132
  polygon #f2b63c 48 98 48 132 32 132
  polygon #b8402a 29 135 75 135 66 146 36 146
  text #555555 6 130 190 7

draw 8
  disc #cfe6e0 70 78 42
  ring #1f4463 2.5 70 78 42
  line #1f4463 3 70 42 70 78 49 90
  disc #d9593d 70 78 4
  text #1f4463 8 70 150 Gulls follow
  text #555555 6 18 190 8

draw 9
  rect #cfe6e0 16 12 122 110
  disc #f9d54a 56 64 13
  rect #2f8aa8 16 122 122 54
  polygon #ffffff 56 88 56 132 78 132
  polygon #f2b63c 53 98 53 132 37 132
  polygon #b8402a 34 135 80 135 71 146 41 146
  text #555555 6 130 190 9

draw 10
  disc #b5dfea 70 78 42
  ring #1f4463 2.5 70 78 42
  line #1f4463 3 70 42 70 78 46 78
  disc #d9593d 70 78 4
  text #1f4463 8 70 150 No land
  text #555555 6 18 190 10

draw 11
  rect #b5dfea 16 12 122 110
  disc #f9d54a 62 51 13
  rect #2585a8 16 122 122 54
  polygon #ffffff 61 88 61 132 83 132
  polygon #f2b63c 58 98 58 132 42 132
  polygon #b8402a 39 135 85 135 76 146 46 146
  text #555555 6 130 190 11

draw 12
  disc #a3d8ee 70 78 42
  ring #1f4463 2.5 70 78 42
  line #1f4463 3 70 42 70 78 49 66
  disc #d9593d 70 78 4
  text #1f4463 8 70 150 Full sail
  text #555555 6 18 190 12

draw 13
  rect #a3d8ee 16 12 122 110
  disc #f9d54a 69 41 13
  rect #1f7fa8 16 122 122 54
  polygon #ffffff 66 88 66 132 88 132
  polygon #f2b63c 63 98 63 132 47 132
  polygon #b8402a 44 135 90 135 81 146 51 146
  text #555555 6 130 190 13

draw 14
  disc #93d0f0 70 78 42
  ring #1f4463 2.5 70 78 42
  line #1f4463 3 70 42 70 78 58 57
  disc #d9593d 70 78 4
  text #1f4463 8 70 150 Bread, cheese
  text #555555 6 18 190 14

draw 15
  rect #93d0f0 16 12 122 110
  disc #f9d54a 76 37 13
  rect #1a79a6 16 122 122 54
  polygon #ffffff 71 88 71 132 93 132
  polygon #f2b63c 68 98 68 132 52 132
  polygon #b8402a 49 135 95 135 86 146 56 146
  text #555555 6 130 190 15

draw 16
  disc #8ccbf0 70 78 42
  ring #1f4463 2.5 70 78 42
  line #1f4463 3 70 42 70 78 70 54
  disc #d9593d 70 78 4
  text #1f4463 8 70 150 High noon
  text #555555 6 18 190 16

draw 17
  rect #8ccbf0 16 12 122 110
  disc #f9d54a 82 37 13
  rect #1a76a3 16 122 122 54
  polygon #ffffff 76 88 76 132 98 132
  polygon #f2b63c 73 98 73 132 57 132
  polygon #b8402a 54 135 100 135 91 146 61 146
  text #555555 6 130 190 17

draw 18
  disc #9bd2ec 70 78 42
  ring #1f4463 2.5 70 78 42
  line #1f4463 3 70 42 70 78 82 57
  disc #d9593d 70 78 4
  text #1f4463 8 70 150 Becalmed
  text #555555 6 18 190 18

draw 19
  rect #9bd2ec 16 12 122 110
  disc #f9d54a 89 41 13
  rect #1f78a0 16 122 122 54
  polygon #ffffff 81 88 81 132 103 132
  polygon #f2b63c 78 98 78 132 62 132
  polygon #b8402a 59 135 105 135 96 146 66 146
  text #555555 6 130 190 19

draw 20
  disc #b7dbe0 70 78 42
  ring #1f4463 2.5 70 78 42
  line #1f4463 3 70 42 70 78 91 66
  disc #d9593d 70 78 4
  text #1f4463 8 70 150 A breeze!
  text #555555 6 18 190 20

draw 21
  rect #b7dbe0 16 12 122 110
  disc #f9d54a 96 51 13
  rect #2a7599 16 122 122 54
  polygon #ffffff 86 88 86 132 108 132
  polygon #f2b63c 83 98 83 132 67 132
  polygon #b8402a 64 135 110 135 101 146 71 146
  text #555555 6 130 190 21

draw 22
  disc #e6dcb4 70 78 42
  ring #1f4463 2.5 70 78 42
  line #1f4463 3 70 42 70 78 94 78
  disc #d9593d 70 78 4
  text #1f4463 8 70 150 Turn for home
  text #555555 6 18 190 22

draw 23
  rect #e6dcb4 16 12 122 110
  disc #f9d54a 102 64 13
  rect #386f90 16 122 122 54
  polygon #ffffff 91 88 91 132 113 132
  polygon #f2b63c 88 98 88 132 72 132
  polygon #b8402a 69 135 115 135 106 146 76 146
  text #555555 6 130 190 23

draw 24
  disc #f5bf86 70 78 42
  ring #1f4463 2.5 70 78 42
  line #1f4463 3 70 42 70 78 91 90
  disc #d9593d 70 78 4
  text #1f4463 8 70 150 Long shadows
  text #555555 6 18 190 24

draw 25
  rect #f5bf86 16 12 122 110
  disc #e8552f 109 80 13
  rect #42628a 16 122 122 54
  polygon #ffffff 96 88 96 132 118 132
  polygon #f2b63c 93 98 93 132 77 132
  polygon #b8402a 74 135 120 135 111 146 81 146
  text #555555 6 130 190 25

draw 26
  disc #e98a6b 70 78 42
  ring #1f4463 2.5 70 78 42
  line #1f4463 3 70 42 70 78 82 99
  disc #d9593d 70 78 4
  text #1f4463 8 70 150 Sunset
  text #555555 6 18 190 26

draw 27
  rect #e98a6b 16 12 122 110
  disc #e8552f 115 98 13
  rect #434f7d 16 122 122 54
  polygon #ffffff 101 88 101 132 123 132
  polygon #f2b63c 98 98 98 132 82 132
  polygon #b8402a 79 135 125 135 116 146 86 146
  text #555555 6 130 190 27

draw 28
  disc #8a5c8f 70 78 42
  ring #1f4463 2.5 70 78 42
  line #1f4463 3 70 42 70 78 70 102
  disc #d9593d 70 78 4
  text #1f4463 8 70 150 Lamps lit
  text #555555 6 18 190 28

draw 29
  rect #8a5c8f 16 12 122 110
  disc #e8552f 122 118 13
  rect #30386a 16 122 122 54
  polygon #ffffff 106 88 106 132 128 132
  polygon #f2b63c 103 98 103 132 87 132
  polygon #b8402a 84 135 130 135 121 146 91 146
  text #555555 6 130 190 29

draw 30
  disc #27325f 70 78 42
  ring #1f4463 2.5 70 78 42
  line #1f4463 3 70 42 70 78 58 99
  disc #d9593d 70 78 4
  text #1f4463 8 70 150 Good night
  text #555555 6 18 190 30

draw 31
  rect #27325f 16 12 122 110
  disc #f8f1e0 50 45 13
  disc #27325f 56 41 12
  rect #151d42 16 122 122 54
  polygon #ffffff 111 88 111 132 133 132
  polygon #f2b63c 108 98 108 132 92 132
  polygon #b8402a 89 135 135 135 126 146 96 146
  text #555555 6 130 190 31

draw 32
  text #1f4463 10 70 100 The end

draw inside-back
  rect #d9593d 0 0 148 200

draw back
  ring #e3bd6a 1.5 73 78 5
  line #e3bd6a 2 73 83 73 122
  line #e3bd6a 2 63 92 83 92
  line #e3bd6a 2 54 108 61 118 73 122 85 118 92 108
