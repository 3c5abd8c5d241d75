Right eye      -3.00 -0.50 x 10 (or -3.50 +0.50 x 100)
Left eye       -2.50 sphere
Thinnest pair  1.74 high index, from blanks UH-2 and UH-2: 3.40 mm at its thickest
Best value     1.67 high index, from blanks HI-2 and HI-2: 3.72 mm for 240.00, the cheapest that looks as thin
Costs less     Polycarbonate, from blanks PC-2 and PC-2: 4.15 mm for 90.00, the cheapest that looks as thin as the best value

The thinnest pair in each material (mm)
  Material         Right  Left  Thickest  Weight   Price
  1.74 high index  UH-2   UH-2      3.40   9.8 g  420.00
  1.67 high index  HI-2   HI-2      3.72   9.8 g  240.00
  Polycarbonate    PC-2   PC-2      4.15   9.6 g   90.00
  Trivex           TX-2   TX-2      4.43   9.2 g  140.00
  CR-39            CR-2   CR-2      5.13  13.5 g   40.00

Against CR-39, the cheapest of these (0.5 mm at the thickest point counts as visible)
  1.74 high index  visibly thinner  1.73 mm thinner  3.7 g lighter  +380.00
  1.67 high index  visibly thinner  1.41 mm thinner  3.7 g lighter  +200.00
  Polycarbonate    visibly thinner  0.98 mm thinner  3.9 g lighter   +50.00
  Trivex           visibly thinner  0.70 mm thinner  4.3 g lighter  +100.00

RIGHT LENS
Prescription   -3.00 -0.50 x 10 (or -3.50 +0.50 x 100)
Blank needed   61.955 mm across, with the pupil at 3.46,1.5

The right lens of each pair (mm)
  Material         Blank  Center  Thinnest edge  Thickest edge  Weight   Price
  1.74 high index  UH-2     1.30           1.98           3.40   5.1 g  210.00
  1.67 high index  HI-2     1.40           2.15           3.72   5.1 g  120.00
  Polycarbonate    PC-2     1.50           2.35           4.15   5.0 g   45.00
  Trivex           TX-2     1.50           2.44           4.43   4.8 g   70.00
  CR-39            CR-2     2.00           3.01           5.13   7.0 g   20.00

The right lens in 1.74 high index, facing the wearer (nasal side on the right)
                 2.64                1.98
                 ##ooooooo.......................      2.29
             #####                              ........
           ###                                         .ooo
           X                                              oo
          ##                                               oo
          #                                                 o
          #                                                 o
          #                                                 .
     3.14 #                           +                     . 2.37
          ##                                               ..
           #                                               .
           #                                               .
           #                                               o
            #                                             o
            ##                                           oo
             ###                                       ooo
               ###                                   ooo
                  ##ooooooo                 .....oooo   2.60
               2.87        ooo..............
                                     2.26
  + pupil   . o # thin to thick   X thickest: 3.40 mm at 160°, temporal

Where the thickest edge falls
  1.74 high index  3.40 mm at 160°, temporal
  1.67 high index  3.72 mm at 160°, temporal
  Polycarbonate    4.15 mm at 160°, temporal
  Trivex           4.43 mm at 160°, temporal
  CR-39            5.13 mm at 160°, temporal

Edge thickness all the way around the right lens (mm)
  Angle  Toward          1.74 high index  1.67 high index  Polycarbonate  Trivex  CR-39
     0°  nasal                      2.37             2.59           2.85    2.99   3.59
    15°                             2.47             2.69           2.97    3.13   3.74
    30°                             2.50             2.72           3.00    3.16   3.77
    45°  upper nasal                2.29             2.50           2.75    2.88   3.47
    60°                             2.10             2.28           2.50    2.61   3.18
    75°                             2.00             2.17           2.38    2.47   3.04
    90°  top                        1.98             2.15           2.36    2.45   3.01
   105°                             2.05             2.23           2.44    2.54   3.11
   120°                             2.23             2.43           2.67    2.80   3.39
   135°  upper temporal             2.64             2.89           3.19    3.37   3.99
   150°                             3.24             3.55           3.95    4.21   4.90
   165°                             3.35             3.67           4.09    4.37   5.06
   180°  temporal                   3.14             3.44           3.82    4.07   4.75
   195°                             3.15             3.45           3.83    4.08   4.76
   210°                             3.18             3.48           3.87    4.13   4.81
   225°  lower temporal             2.87             3.14           3.48    3.69   4.34
   240°                             2.50             2.73           3.01    3.18   3.79
   255°                             2.31             2.52           2.77    2.90   3.50
   270°  bottom                     2.26             2.46           2.71    2.84   3.43
   285°                             2.32             2.53           2.78    2.92   3.51
   300°                             2.46             2.68           2.96    3.12   3.72
   315°  lower nasal                2.60             2.83           3.13    3.31   3.93
   330°                             2.55             2.78           3.07    3.24   3.86
   345°                             2.41             2.63           2.90    3.05   3.65

Curves (diopters at index 1.530, and radii in mm)
  Material         Front  Back at 10°  Radius  Back at 100°  Radius
  1.74 high index   2.00        -4.17  127.18         -4.53  117.05
  1.67 high index   2.00        -4.40  120.59         -4.79  110.56
  Polycarbonate     2.00        -4.72  112.35         -5.17  102.52
  Trivex            2.00        -5.00  105.92         -5.50   96.29
  CR-39             2.00        -5.20  101.97         -5.73   92.50

Blanks that can't make this lens
  1.74 high index  UH-1  too small to cover the outline: 60 mm across

LEFT LENS
Prescription   -2.50 sphere
Blank needed   61.955 mm across, with the pupil at -3.46,1.5

The left lens of each pair (mm)
  Material         Blank  Center  Thinnest edge  Thickest edge  Weight   Price
  1.74 high index  UH-2     1.30           1.79           2.97   4.7 g  210.00
  1.67 high index  HI-2     1.40           1.94           3.25   4.7 g  120.00
  Polycarbonate    PC-2     1.50           2.11           3.61   4.6 g   45.00
  Trivex           TX-2     1.50           2.18           3.83   4.4 g   70.00
  CR-39            CR-2     2.00           2.72           4.49   6.5 g   20.00

The left lens in 1.74 high index, facing the wearer (temporal side on the right)
                               1.79               2.30
            2.08      ........................oooooo##
               ........                              #####
            oooo                                         ###
           oo                                              X
          oo                                               ##
          o                                                 #
          o                                                 #
          o                                                 #
     2.19 o                     +                           # 2.82
          ..                                               ##
           o                                               #
           o                                               #
           o                                               #
            o                                             #
            oo                                           ##
             ooo                                       ###
               ooo                                   ###
           2.27   ooo......                 oooooo###
                           ...............oo        2.54
                               1.99
  + pupil   . o # thin to thick   X thickest: 2.97 mm at 20°, temporal

Where the thickest edge falls
  1.74 high index  2.97 mm at 20°, temporal
  1.67 high index  3.25 mm at 20°, temporal
  Polycarbonate    3.61 mm at 20°, temporal
  Trivex           3.83 mm at 20°, temporal
  CR-39            4.49 mm at 20°, temporal

Edge thickness all the way around the left lens (mm)
  Angle  Toward          1.74 high index  1.67 high index  Polycarbonate  Trivex  CR-39
     0°  temporal                   2.82             3.09           3.42    3.63   4.27
    15°                             2.95             3.23           3.58    3.81   4.46
    30°                             2.81             3.07           3.40    3.60   4.24
    45°  upper temporal             2.30             2.51           2.76    2.90   3.49
    60°                             1.98             2.15           2.35    2.44   3.00
    75°                             1.83             1.99           2.17    2.24   2.79
    90°  top                        1.79             1.94           2.11    2.18   2.72
   105°                             1.81             1.97           2.14    2.21   2.76
   120°                             1.91             2.07           2.26    2.34   2.90
   135°  upper nasal                2.08             2.27           2.49    2.59   3.16
   150°                             2.28             2.48           2.73    2.86   3.45
   165°                             2.27             2.48           2.72    2.85   3.44
   180°  nasal                      2.19             2.38           2.62    2.74   3.32
   195°                             2.20             2.40           2.63    2.75   3.33
   210°                             2.27             2.48           2.72    2.85   3.44
   225°  lower nasal                2.27             2.47           2.72    2.85   3.44
   240°                             2.14             2.33           2.56    2.67   3.25
   255°                             2.03             2.20           2.41    2.51   3.08
   270°  bottom                     1.99             2.16           2.36    2.46   3.02
   285°                             2.04             2.22           2.43    2.53   3.09
   300°                             2.21             2.41           2.64    2.77   3.35
   315°  lower temporal             2.54             2.77           3.06    3.22   3.84
   330°                             2.83             3.10           3.43    3.64   4.28
   345°                             2.84             3.10           3.43    3.64   4.28

Curves (diopters at index 1.530, and radii in mm)
  Material         Front  Back at 180°  Radius  Back at 90°  Radius
  1.74 high index   2.00         -3.81  139.22        -3.81  139.22
  1.67 high index   2.00         -4.00  132.61        -4.00  132.61
  Polycarbonate     2.00         -4.27  124.26        -4.27  124.26
  Trivex            2.00         -4.50  117.68        -4.50  117.68
  CR-39             2.00         -4.67  113.60        -4.67  113.60

Blanks that can't make this lens
  1.74 high index  UH-1  too small to cover the outline: 60 mm across
