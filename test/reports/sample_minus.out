Prescription   -4.00 -1.25 x 20 (or -5.25 +1.25 x 110)
Blank needed   60.754 mm across, with the pupil at 3,2
Thinnest lens  1.74 high index, from blank UH-2: 4.24 mm at its thickest
Best value     1.67 high index, from blank HI-2: 4.66 mm for 120.00, the cheapest that looks as thin

The thinnest lens in each material (mm)
  Material         Blank  Center  Thinnest edge  Thickest edge  Weight   Price
  1.74 high index  UH-2     1.30           2.23           4.24   5.8 g  210.00
  1.67 high index  HI-2     1.40           2.43           4.66   5.8 g  120.00
  Polycarbonate    PC-2     1.50           2.67           5.22   5.7 g   45.00
  Trivex           TX-2     1.50           2.80           5.63   5.5 g   70.00
  CR-39            CR-2     2.00           3.38           6.42   8.0 g   20.00

Against CR-39, the cheapest of these (0.5 mm at the thickest point counts as visible)
  1.74 high index  visibly thinner  2.18 mm thinner  2.2 g lighter  +190.00
  1.67 high index  visibly thinner  1.76 mm thinner  2.2 g lighter  +100.00
  Polycarbonate    visibly thinner  1.20 mm thinner  2.3 g lighter   +25.00
  Trivex           visibly thinner  0.79 mm thinner  2.5 g lighter   +50.00

The right lens in 1.74 high index, facing the wearer (nasal side on the right)
                 3.22                2.25
                 ###oooooo.......................     2.58
             #####                              ........
           #X#                                         ....
           #                                              oo
          ##                                               oo
          #                                                 o
          #                                                 o
          #                                                 .
     3.78 #                           +                     . 2.85
          ##                                               ..
           #                                               o
           #                                               o
           #                                               o
            #                                             o
            ##                                           oo
             ###                                       ooo
               ###                                   ooo
                  #oooooooo                 ooooooooo   3.38
               3.48        oooo...........oo
                                     2.79
  + pupil   . o # thin to thick   X thickest: 4.24 mm at 156°, upper temporal

Where the thickest edge falls
  1.74 high index  4.24 mm at 156°, upper temporal
  1.67 high index  4.66 mm at 156°, upper temporal
  Polycarbonate    5.22 mm at 156°, upper temporal
  Trivex           5.63 mm at 156°, upper temporal
  CR-39            6.42 mm at 156°, upper temporal

Edge thickness all the way around the right lens (mm)
  Angle  Toward          1.74 high index  1.67 high index  Polycarbonate  Trivex  CR-39
     0°  nasal                      2.85             3.12           3.45    3.66   4.31
    15°                             2.92             3.20           3.55    3.77   4.42
    30°                             2.88             3.15           3.49    3.70   4.35
    45°  upper nasal                2.58             2.82           3.11    3.29   3.90
    60°                             2.34             2.55           2.81    2.95   3.55
    75°                             2.24             2.44           2.68    2.81   3.40
    90°  top                        2.25             2.45           2.69    2.82   3.40
   105°                             2.36             2.57           2.84    2.98   3.58
   120°                             2.64             2.88           3.19    3.37   4.00
   135°  upper temporal             3.22             3.52           3.92    4.19   4.87
   150°                             4.04             4.44           4.97    5.36   6.12
   165°                             4.15             4.56           5.11    5.51   6.29
   180°  temporal                   3.78             4.15           4.63    4.98   5.72
   195°                             3.72             4.08           4.56    4.90   5.63
   210°                             3.78             4.15           4.64    4.99   5.72
   225°  lower temporal             3.48             3.81           4.25    4.55   5.25
   240°                             3.04             3.32           3.69    3.93   4.59
   255°                             2.81             3.07           3.41    3.61   4.25
   270°  bottom                     2.79             3.05           3.38    3.58   4.22
   285°                             2.92             3.19           3.54    3.77   4.42
   300°                             3.17             3.47           3.86    4.12   4.80
   315°  lower nasal                3.38             3.71           4.13    4.42   5.12
   330°                             3.26             3.57           3.97    4.24   4.93
   345°                             2.97             3.25           3.61    3.84   4.50

Curves (diopters at index 1.530, and radii in mm)
  Material         Front  Back at 20°  Radius  Back at 110°  Radius
  1.74 high index   2.00        -4.89  108.42         -5.79   91.54
  1.67 high index   2.00        -5.19  102.08         -6.19   85.64
  Polycarbonate     2.00        -5.62   94.27         -6.75   78.49
  Trivex            2.00        -6.00   88.28         -7.25   73.06
  CR-39             2.00        -6.26   84.64         -7.59   69.81

Blanks that can't make this lens
  1.74 high index  UH-1  too small to cover the outline: 60 mm across
