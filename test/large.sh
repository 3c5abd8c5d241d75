#!/bin/sh
# Runs far more than a practice would: an outline of 20,000 points, and 2,000 blanks of 50 materials.
set -eu

awk 'BEGIN {
  print "x,y"
  for (i = 0; i < 20000; i++) {
    angle = i * 6.283185307179586 / 20000
    printf "%.3f,%.3f\n", 27 * cos(angle), 20 * sin(angle)
  }
}' > frame.csv

awk 'BEGIN {
  print "name,material,index,density,diameter,base_curve,min_center,min_edge,price"
  for (i = 0; i < 2000; i++) {
    m = i % 50
    printf "B%d,M%d,%.3f,1.3,70,%.2f,1.5,1,%d\n", i, m, 1.5 + m / 200, 4 + int(i / 50) / 4, 20 + m
  }
}' > catalog.csv

"$PROGRAM" --sphere +4 --cylinder -2 --axis 30 --frame frame.csv --pupil 3,2 \
  --catalog catalog.csv --svg lens.svg > out
grep -q 'Thinnest lens  M49, from blank B49:' out
test "$(grep -c 'Thickest edge' lens.svg)" = 50

# The thickest mount takes the most steps to solve.
"$PROGRAM" --sphere +4 --cylinder -2 --axis 30 --frame frame.csv --pupil 3,2 \
  --catalog catalog.csv --svg lens.svg --min-edge 20 > out
test "$(grep -cE '^  M[0-9]+ +B[0-9]+ +[0-9.]+ +20\.0[01] ' out)" = 50
test "$(grep -c 'The mount needs an edge of at least 20.00 mm.' lens.svg)" = 1
