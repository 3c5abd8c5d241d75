#!/bin/sh
# Advises on a pair from 2,000 blanks, with every combination allowed. That's 400,000 pairs in ten
# materials, and 4,000,000 in one.
set -eu
examples=$(dirname "$0")/../examples

for materials in 10 1; do
  awk -v materials=$materials 'BEGIN {
    print "name,material,index,density,diameter,base_curve,min_center,min_edge,price"
    for (i = 0; i < 2000; i++) {
      m = i % materials
      printf "B%d,M%d,%.3f,1.3,70,%.2f,1.5,1,%d\n", i, m, 1.74 - m / 40, 1 + int(i / 10) / 25, 200 - 20 * m
    }
  }' > catalog.csv

  "$PROGRAM" --sphere -6 --cylinder -2 --axis 30 --left-sphere -4 --bridge 18 --pd 64 --height 21 \
    --match 25 --frame "$examples/rectangle.csv" --catalog catalog.csv --svg pair.svg > out
  grep -q 'Thinnest pair  M0, from blanks B0 and B0:' out
  test "$(grep -c 'Thickest edge' pair.svg)" = $((2 * materials))
done

# The thickest mount takes the most steps to solve.
"$PROGRAM" --sphere -6 --cylinder -2 --axis 30 --left-sphere -4 --bridge 18 --pd 64 --height 21 \
  --match 25 --frame "$examples/rectangle.csv" --catalog catalog.csv --svg pair.svg \
  --min-edge 20 > out
test "$(grep -cE '^  M0 +B[0-9]+ +[0-9.]+ +20\.0[01] ' out)" = 2
test "$(grep -c 'The mount needs an edge of at least 20.00 mm.' pair.svg)" = 1
