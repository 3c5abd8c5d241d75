Right eye      -4.00 -1.25 x 20 (or -5.25 +1.25 x 110)
Left eye       -2.50 -0.75 x 165 (or -3.25 +0.75 x 75)
Thinnest pair  1.74 high index, from blanks UH-2 and UH-2: 4.23 mm at its thickest
Best value     1.67 high index, from blanks HI-2 and HI-2: 4.65 mm for 240.00, the cheapest that looks as thin

The thinnest pair in each material (mm)
  Material         Right  Left  Thickest  Weight   Price
  1.74 high index  UH-2   UH-2      4.23  10.7 g  420.00
  1.67 high index  HI-2   HI-2      4.65  10.7 g  240.00
  Polycarbonate    PC-2   PC-2      5.21  10.5 g   90.00
  Trivex           TX-2   TX-2      5.62  10.1 g  140.00
  CR-39            CR-2   CR-2      6.41  14.8 g   40.00

Against CR-39, the cheapest of these (0.5 mm at the thickest point counts as visible)
  1.74 high index  visibly thinner  2.18 mm thinner  4.1 g lighter  +380.00
  1.67 high index  visibly thinner  1.76 mm thinner  4.1 g lighter  +200.00
  Polycarbonate    visibly thinner  1.20 mm thinner  4.3 g lighter   +50.00
  Trivex           visibly thinner  0.79 mm thinner  4.7 g lighter  +100.00

RIGHT LENS
Prescription   -4.00 -1.25 x 20 (or -5.25 +1.25 x 110)
Blank needed   60.678 mm across, with the pupil at 2.96,2

The right lens of each pair (mm)
  Material         Blank  Center  Thinnest edge  Thickest edge  Weight   Price
  1.74 high index  UH-2     1.30           2.23           4.23   5.8 g  210.00
  1.67 high index  HI-2     1.40           2.43           4.65   5.8 g  120.00
  Polycarbonate    PC-2     1.50           2.67           5.21   5.7 g   45.00
  Trivex           TX-2     1.50           2.80           5.62   5.5 g   70.00
  CR-39            CR-2     2.00           3.38           6.41   8.0 g   20.00

The right lens in 1.74 high index, facing the wearer (nasal side on the right)
                 3.22                2.25
                 ###oooooo.......................     2.58
             #####                              ........
           #X#                                         ...o
           #                                              oo
          ##                                               oo
          #                                                 o
          #                                                 o
          #                                                 .
     3.77 #                           +                     . 2.86
          ##                                               ..
           #                                               o
           #                                               o
           #                                               o
            #                                             o
            ##                                           oo
             ###                                       ooo
               ###                                   ooo
                  #oooooooo                 ooooooooo   3.39
               3.47        oooo...........oo
                                     2.79
  + pupil   . o # thin to thick   X thickest: 4.23 mm at 156°, upper temporal

Where the thickest edge falls
  1.74 high index  4.23 mm at 156°, upper temporal
  1.67 high index  4.65 mm at 156°, upper temporal
  Polycarbonate    5.21 mm at 156°, upper temporal
  Trivex           5.62 mm at 156°, upper temporal
  CR-39            6.41 mm at 156°, upper temporal

Edge thickness all the way around the right lens (mm)
  Angle  Toward          1.74 high index  1.67 high index  Polycarbonate  Trivex  CR-39
     0°  nasal                      2.86             3.12           3.46    3.67   4.32
    15°                             2.93             3.21           3.55    3.78   4.43
    30°                             2.88             3.15           3.49    3.71   4.36
    45°  upper nasal                2.58             2.82           3.11    3.29   3.91
    60°                             2.34             2.55           2.81    2.95   3.55
    75°                             2.24             2.44           2.68    2.81   3.40
    90°  top                        2.25             2.45           2.69    2.82   3.40
   105°                             2.36             2.57           2.84    2.98   3.58
   120°                             2.64             2.88           3.19    3.37   4.00
   135°  upper temporal             3.22             3.52           3.92    4.19   4.87
   150°                             4.04             4.44           4.96    5.35   6.12
   165°                             4.14             4.55           5.10    5.50   6.27
   180°  temporal                   3.77             4.14           4.62    4.97   5.71
   195°                             3.71             4.08           4.55    4.89   5.62
   210°                             3.78             4.15           4.63    4.98   5.71
   225°  lower temporal             3.47             3.81           4.24    4.54   5.25
   240°                             3.04             3.32           3.69    3.93   4.59
   255°                             2.81             3.07           3.41    3.61   4.25
   270°  bottom                     2.79             3.05           3.38    3.58   4.22
   285°                             2.92             3.19           3.54    3.77   4.42
   300°                             3.17             3.48           3.86    4.12   4.80
   315°  lower nasal                3.39             3.71           4.14    4.43   5.13
   330°                             3.27             3.58           3.98    4.25   4.94
   345°                             2.98             3.26           3.62    3.85   4.50

Curves (diopters at index 1.530, and radii in mm)
  Material         Front  Back at 20°  Radius  Back at 110°  Radius
  1.74 high index   2.00        -4.89  108.42         -5.79   91.54
  1.67 high index   2.00        -5.19  102.08         -6.19   85.64
  Polycarbonate     2.00        -5.62   94.27         -6.75   78.49
  Trivex            2.00        -6.00   88.28         -7.25   73.06
  CR-39             2.00        -6.26   84.64         -7.59   69.81

Blanks that can't make this lens
  1.74 high index  UH-1  too small to cover the outline: 60 mm across

LEFT LENS
Prescription   -2.50 -0.75 x 165 (or -3.25 +0.75 x 75)
Blank needed   63.21 mm across, with the pupil at -4.46,2.5

The left lens of each pair (mm)
  Material         Blank  Center  Thinnest edge  Thickest edge  Weight   Price
  1.74 high index  UH-2     1.30           1.84           3.20   4.9 g  210.00
  1.67 high index  HI-2     1.40           2.00           3.50   4.9 g  120.00
  Polycarbonate    PC-2     1.50           2.18           3.89   4.8 g   45.00
  Trivex           TX-2     1.50           2.26           4.15   4.6 g   70.00
  CR-39            CR-2     2.00           2.81           4.83   6.8 g   20.00

The left lens in 1.74 high index, facing the wearer (temporal side on the right)
                              1.85              2.40
            2.03      ......................ooooooo###
               ........                              #####
            ....                                         ###
           ..                                              X
          ..                                               ##
          .                                                 #
          .                                                 #
          .                                                 #
     2.13 .                    +                            # 2.97
          ..                                               ##
           .                                               #
           .                                               #
           o                                               #
            o                                             #
            oo                                           ##
             ooo                                       ###
               ooo                                   ###
          2.50    ooooooooo                 ooooo####
                           oo.......oooooooo        2.78
                              2.27
  + pupil   . o # thin to thick   X thickest: 3.20 mm at 18°, temporal

Where the thickest edge falls
  1.74 high index  3.20 mm at 18°, temporal
  1.67 high index  3.50 mm at 18°, temporal
  Polycarbonate    3.89 mm at 18°, temporal
  Trivex           4.15 mm at 18°, temporal
  CR-39            4.83 mm at 18°, temporal

Edge thickness all the way around the left lens (mm)
  Angle  Toward          1.74 high index  1.67 high index  Polycarbonate  Trivex  CR-39
     0°  temporal                   2.97             3.25           3.61    3.84   4.49
    15°                             3.17             3.47           3.86    4.11   4.79
    30°                             2.98             3.27           3.62    3.85   4.51
    45°  upper temporal             2.40             2.62           2.89    3.04   3.64
    60°                             2.07             2.25           2.46    2.56   3.13
    75°                             1.91             2.08           2.27    2.35   2.91
    90°  top                        1.85             2.01           2.19    2.27   2.82
   105°                             1.85             2.01           2.19    2.27   2.82
   120°                             1.91             2.07           2.26    2.35   2.90
   135°  upper nasal                2.03             2.21           2.42    2.52   3.09
   150°                             2.17             2.37           2.60    2.72   3.29
   165°                             2.18             2.38           2.61    2.73   3.31
   180°  nasal                      2.13             2.32           2.55    2.66   3.24
   195°                             2.19             2.39           2.62    2.74   3.32
   210°                             2.37             2.58           2.84    2.99   3.58
   225°  lower nasal                2.50             2.73           3.01    3.17   3.78
   240°                             2.45             2.68           2.95    3.11   3.71
   255°                             2.34             2.55           2.81    2.95   3.54
   270°  bottom                     2.27             2.48           2.72    2.85   3.44
   285°                             2.30             2.51           2.76    2.89   3.48
   300°                             2.46             2.68           2.96    3.12   3.72
   315°  lower temporal             2.78             3.04           3.36    3.56   4.20
   330°                             3.02             3.30           3.67    3.90   4.56
   345°                             2.96             3.24           3.59    3.82   4.47

Curves (diopters at index 1.530, and radii in mm)
  Material         Front  Back at 165°  Radius  Back at 75°  Radius
  1.74 high index   2.00         -3.81  139.22        -4.35  121.90
  1.67 high index   2.00         -4.00  132.61        -4.59  115.36
  Polycarbonate     2.00         -4.27  124.26        -4.94  107.21
  Trivex            2.00         -4.50  117.68        -5.25  100.88
  CR-39             2.00         -4.67  113.60        -5.46   97.00

Blanks that can't make this lens
  1.74 high index  UH-1  too small to cover the outline: 60 mm across
