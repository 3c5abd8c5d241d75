Prescription   -9.00 sphere
Blank needed   60 mm across, with the pupil at 0,0
Thinnest lens  1.67 high index, from blank HI-60: 7.91 mm at its thickest
Best value     1.67 high index, from blank HI-60: 7.91 mm for 120.00, the cheapest that looks as thin

The thinnest lens in each material (mm)
  Material         Blank  Center  Thinnest edge  Thickest edge  Weight   Price
  1.67 high index  HI-60    1.40           3.64           7.91   8.1 g  120.00
  CR-39            CR-2     2.00           5.08          11.50  11.2 g   20.00

Against CR-39, the cheapest of these (0.5 mm at the thickest point counts as visible)
  1.67 high index  visibly thinner  3.59 mm thinner  3.1 g lighter  +100.00

The right lens in 1.67 high index, facing the wearer (nasal side on the right)
           5.99                   3.64                  5.99
          #####oooooo.............................oooooo#####
          #                                                 #
          #                                                 #
          #                                                 #
          o                                                 o
          o                                                 o
          o                                                 o
          o                                                 o
          o                                                 o
     5.46 o                        +                        o 5.46
          o                                                 o
          o                                                 o
          o                                                 o
          o                                                 o
          o                                                 o
          o                                                 o
          #                                                 #
          #                                                 #
          #                                                 #
          X####oooooo.............................oooooo#####
           5.99                   3.64                  5.99
  + pupil   . o # thin to thick   X thickest: 7.91 mm at 217°, lower temporal

Where the thickest edge falls
  1.67 high index  7.91 mm at 217°, lower temporal
  CR-39            11.50 mm at 217°, lower temporal

Edge thickness all the way around the right lens (mm)
  Angle  Toward          1.67 high index  CR-39
     0°  nasal                      5.46   7.71
    15°                             5.77   8.17
    30°                             6.90   9.89
    45°  upper nasal                5.99   8.51
    60°                             4.41   6.18
    75°                             3.81   5.31
    90°  top                        3.64   5.08
   105°                             3.81   5.31
   120°                             4.41   6.18
   135°  upper temporal             5.99   8.51
   150°                             6.90   9.89
   165°                             5.77   8.17
   180°  temporal                   5.46   7.71
   195°                             5.77   8.17
   210°                             6.90   9.89
   225°  lower temporal             5.99   8.51
   240°                             4.41   6.18
   255°                             3.81   5.31
   270°  bottom                     3.64   5.08
   285°                             3.81   5.31
   300°                             4.41   6.18
   315°  lower nasal                5.99   8.51
   330°                             6.90   9.89
   345°                             5.77   8.17

Curves (diopters at index 1.530, and radii in mm)
  Material         Front  Back at 180°  Radius  Back at 90°  Radius
  1.67 high index   1.00         -8.17   64.84        -8.17   64.84
  CR-39             2.00        -11.58   45.76       -11.58   45.76

Blanks that can't make this lens
  1.74 high index  UH-S  too small to cover the outline: 59.999 mm across
  CR-39            CR-9  its back would be too steep to reach the edge
