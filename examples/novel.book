// A 416-page novel, with twelve pages of front matter and eight of plates.
pages 416
thickness 0.1
stiffness 3
paper #f8f1e0
cloth #24483c

number 1-12 roman
number 201-208 none

pause front 0.6
pause 1 1
pause 3 1
pause 13 1.2
pause 15 1
pause 205 1.5
pause 209 1
pause back 1

draw front
  line #e3bd6a 1.2 12 10 136 10 136 200 12 200 12 10
  text #e3bd6a 13 74 60 The long
  text #e3bd6a 13 74 82 winter
  ring #e3bd6a 1.2 74 130 22
  polygon #e3bd6a 58 140 70 118 76 129 81 122 90 140
  text #e3bd6a 6 74 180 Ada Marsh

// The endpapers.
draw spread inside-front
  rect #b5cfc4 0 0 296 210
  polygon #24483c 0 210 70 110 110 160 160 80 230 170 260 140 296 210
draw spread inside-back
  rect #b5cfc4 0 0 296 210
  polygon #24483c 0 210 36 140 66 170 136 80 186 160 226 110 296 210

draw 3
  text #24483c 8 74 70 The long winter
  line #b8402a 0.8 50 82 98 82
  text #555555 5 74 96 Ada Marsh

// The running heads and the page numbers.
draw 5-414 left
  text #555555 3.5 74 18 Ada Marsh
  text #333333 4 26 198 #
draw 5-414 right
  text #555555 3.5 74 18 The long winter
  text #333333 4 122 198 #

// The text.
draw 5-414
  line #8a8578 1.1 26 30 128 30
  line #8a8578 1.1 20 35 128 35
  line #8a8578 1.1 20 40 128 40
  line #8a8578 1.1 20 45 128 45
  line #8a8578 1.1 20 50 128 50
  line #8a8578 1.1 20 55 128 55
  line #8a8578 1.1 20 60 84 60
  line #8a8578 1.1 26 65 128 65
  line #8a8578 1.1 20 70 128 70
  line #8a8578 1.1 20 75 128 75
  line #8a8578 1.1 20 80 128 80
  line #8a8578 1.1 20 85 128 85
  line #8a8578 1.1 20 90 128 90
  line #8a8578 1.1 20 95 128 95
  line #8a8578 1.1 20 100 128 100
  line #8a8578 1.1 20 105 109 105
  line #8a8578 1.1 26 110 128 110
  line #8a8578 1.1 20 115 128 115
  line #8a8578 1.1 20 120 128 120
  line #8a8578 1.1 20 125 128 125
  line #8a8578 1.1 20 130 128 130
  line #8a8578 1.1 20 135 128 135
  line #8a8578 1.1 20 140 128 140
  line #8a8578 1.1 20 145 128 145
  line #8a8578 1.1 20 150 61 150
  line #8a8578 1.1 26 155 128 155
  line #8a8578 1.1 20 160 128 160
  line #8a8578 1.1 20 165 128 165
  line #8a8578 1.1 20 170 128 170
  line #8a8578 1.1 20 175 128 175
  line #8a8578 1.1 20 180 128 180
  line #8a8578 1.1 20 185 128 185

// Each part opens on a page of its own.
bare 13
draw 13
  text #b8402a 5 74 70 Part one
  text #24483c 10 74 92 First snow
  text #333333 4 74 198 - # -
bare 115
draw 115
  text #b8402a 5 74 70 Part two
  text #24483c 10 74 92 The pass
  text #333333 4 74 198 - # -
bare 209
draw 209
  text #b8402a 5 74 70 Part three
  text #24483c 10 74 92 Thin ice
  text #333333 4 74 198 - # -
bare 317
draw 317
  text #b8402a 5 74 70 Part four
  text #24483c 10 74 92 The thaw
  text #333333 4 74 198 - # -

// The plates are three views of the same mountains.
bare 201-208
draw 201
  text #24483c 10 74 100 Plates
draw spread 202
  rect #f2b49b 16 16 264 160
  disc #f2b63c 60 100 28
  polygon #ffffff 16 176 80 110 116 140 160 96 220 150 250 126 280 176
  text #555555 6 74 192 Dawn
draw spread 204
  rect #b5dfea 16 16 264 160
  disc #f2b63c 148 58 28
  polygon #ffffff 16 176 80 110 116 140 160 96 220 150 250 126 280 176
  text #555555 6 74 192 Noon
draw spread 206
  rect #5d7fa0 16 16 264 160
  disc #f2b63c 240 104 28
  polygon #ffffff 16 176 80 110 116 140 160 96 220 150 250 126 280 176
  text #555555 6 74 192 Dusk
