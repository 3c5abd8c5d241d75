Prescription   +1.75 -6.25 x 35 (or -4.50 +6.25 x 125)
Outline        taken as the left lens's own, not mirrored
Blank needed   58.592 mm across, with the pupil at -3,1.5
Thinnest lens  High, from blank high: 4.19 mm at its thickest
Best value     High, from blank high: 4.19 mm for 90.00, the cheapest that looks as thin

The thinnest lens in each material (mm)
  Material  Blank  Center  Thinnest edge  Thickest edge  Weight  Price
  High      high     1.96           1.00           4.19   4.8 g  90.00
  Plain     plain    2.45           1.01           5.97   5.2 g  20.00
  Middle    mid      3.40           1.99           7.58   6.2 g  35.00

Against Plain, the cheapest of these (1.7 mm at the thickest point counts as visible)
  High    visibly thinner        1.78 mm thinner  0.4 g lighter  +70.00
  Middle  no visible difference  1.61 mm thicker  1.0 g heavier  +15.00

The left lens in High, facing the wearer (temporal side on the right)
            3.55
          X############oooo     2.35            1.54
          #               oooooooooooo.....................
          ##                                             ..
           #                                            ..
           o                                           ..
           o                                         ..
           oo                                       ..
            o                                      ..
       2.06 o                    +                  .oo 2.06
            .                                         oooo
            .                                            ooo
            ..                                             oo
             .                                           #oo
             .                                         ###
             .                                       ###
             ..                                    ###
              .                                  ###
              ............ooooooo              ### 3.69
          1.31                  oooooo##########
                                2.60
  + pupil   . o # thin to thick   X thickest: 4.19 mm at 144°, upper nasal

Where the thickest edge falls
  High    4.19 mm at 144°, upper nasal
  Plain   5.97 mm at 144°, upper nasal
  Middle  7.58 mm at 144°, upper nasal

Edge thickness all the way around the left lens (mm)
  Angle  Toward          High  Plain  Middle
     0°  temporal        2.06   2.61    3.63
    15°                  1.63   1.95    2.97
    30°                  1.10   1.16    2.16
    45°  upper temporal  1.54   1.82    2.83
    60°                  1.84   2.28    3.27
    75°                  2.10   2.66    3.64
    90°  top             2.35   3.03    4.00
   105°                  2.62   3.45    4.43
   120°                  2.98   4.00    5.01
   135°  upper nasal     3.55   4.91    6.08
   150°                  3.62   5.03    6.34
   165°                  2.65   3.50    4.57
   180°  nasal           2.06   2.61    3.63
   195°                  1.66   2.00    3.01
   210°                  1.37   1.56    2.58
   225°  lower nasal     1.31   1.47    2.49
   240°                  1.78   2.18    3.19
   255°                  2.19   2.79    3.80
   270°  bottom          2.60   3.42    4.43
   285°                  3.07   4.15    5.22
   300°                  3.73   5.19    6.43
   315°  lower temporal  3.69   5.14    6.37
   330°                  3.41   4.70    5.91
   345°                  2.99   4.05    5.27

Curves (diopters at index 1.530, and radii in mm)
  Material  Front  Back at 35°  Radius  Back at 125°  Radius
  High       4.00        -2.77  191.20         -7.25   73.12
  Plain      5.30        -3.49  151.92        -10.11   52.40
  Middle     9.00        -7.43   71.30        -13.68   38.73

Blanks that can't make this lens
  Plain   flat   too flat: its back would be convex
  Middle  deep   its back would be too steep to reach the edge
  High    small  too small to cover the outline: 55 mm across
