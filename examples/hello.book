pages 10          // This has to come before any line that names a face.
number 1-2 roman
pause 1 1.5       // Lie open at page 1 for a second and a half.
pause 9 1
pause back 1

draw 1
  disc #f2b63c 74 80 30
  text #1f4463 10 74 150 Hello
draw 3-9 facing
  text #333333 6 130 198 #
draw spread 8
  disc #2f7f9e 148 105 60
