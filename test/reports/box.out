Prescription   -5.00 sphere
Blank needed   60 mm across, with the pupil at 0,0
Thinnest lens  High, from blank high: 5.53 mm at its thickest
Best value     High, from blank high: 5.53 mm for 90.00, the cheapest that looks as thin

The thinnest lens in each material (mm)
  Material  Blank  Center  Thinnest edge  Thickest edge  Weight  Price
  High      high     2.00           3.16           5.53   7.9 g  90.00
  Middle    mid      2.00           3.63           7.09   6.7 g  35.00
  Plain     plain    2.00           3.73           7.44   7.9 g  20.00

Against Plain, the cheapest of these (0.5 mm at the thickest point counts as visible)
  High    visibly thinner        1.91 mm thinner       as heavy  +70.00
  Middle  no visible difference  0.35 mm thinner  1.2 g lighter  +15.00

The right lens in High, facing the wearer (nasal side on the right)
           4.44                   3.16                  4.44
          #####oooooo.............................oooooo#####
          #                                                 #
          #                                                 #
          #                                                 #
          o                                                 o
          o                                                 o
          o                                                 o
          o                                                 o
          o                                                 o
     4.14 o                        +                        o 4.14
          o                                                 o
          o                                                 o
          o                                                 o
          o                                                 o
          o                                                 o
          o                                                 o
          #                                                 #
          #                                                 #
          #                                                 #
          X####oooooo.............................oooooo#####
           4.44                   3.16                  4.44
  + pupil   . o # thin to thick   X thickest: 5.53 mm at 217°, lower temporal

Where the thickest edge falls
  High    5.53 mm at 217°, lower temporal
  Middle  7.09 mm at 217°, lower temporal
  Plain   7.44 mm at 217°, lower temporal

Edge thickness all the way around the right lens (mm)
  Angle  Toward          High  Middle  Plain
     0°  nasal           4.14    5.04   5.24
    15°                  4.31    5.29   5.50
    30°                  4.95    6.22   6.50
    45°  upper nasal     4.44    5.47   5.70
    60°                  3.57    4.22   4.36
    75°                  3.25    3.75   3.86
    90°  top             3.16    3.63   3.73
   105°                  3.25    3.75   3.86
   120°                  3.57    4.22   4.36
   135°  upper temporal  4.44    5.47   5.70
   150°                  4.95    6.22   6.50
   165°                  4.31    5.29   5.50
   180°  temporal        4.14    5.04   5.24
   195°                  4.31    5.29   5.50
   210°                  4.95    6.22   6.50
   225°  lower temporal  4.44    5.47   5.70
   240°                  3.57    4.22   4.36
   255°                  3.25    3.75   3.86
   270°  bottom          3.16    3.63   3.73
   285°                  3.25    3.75   3.86
   300°                  3.57    4.22   4.36
   315°  lower nasal     4.44    5.47   5.70
   330°                  4.95    6.22   6.50
   345°                  4.31    5.29   5.50

Curves (diopters at index 1.530, and radii in mm)
  Material  Front  Back at 180°  Radius  Back at 90°  Radius
  High       5.30         -8.93   59.37        -8.93   59.37
  Middle     5.30        -10.34   51.27       -10.34   51.27
  Plain      5.30        -10.64   49.83       -10.64   49.83

Blanks that can't make this lens
  High  small  too small to cover the outline: 55 mm across
