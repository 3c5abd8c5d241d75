Right eye      -3.00 -0.50 x 170 (or -3.50 +0.50 x 80)
Left eye       -1.50 sphere
Thinnest pair  Polycarbonate, from blanks PC-A and PC-A: 4.46 mm at its thickest
Best value     Polycarbonate, from blanks PC-A and PC-A: 4.46 mm for 90.00, the cheapest that looks as thin

The thinnest pair in each material, with the cheapest and the best value (mm)
  Material       Right  Left  Thickest  Weight   Price
  Polycarbonate  PC-A   PC-A      4.46   8.3 g   90.00
  CR-39          CR-B   CR-T      5.31  11.6 g  105.00
  CR-39          CR-A   CR-T      5.52  11.7 g   35.00

Against CR-39 (CR-A, CR-T), the cheapest of these (0.5 mm at the thickest point counts as visible)
  Polycarbonate       visibly thinner        1.06 mm thinner  3.4 g lighter  +55.00
  CR-39 (CR-B, CR-T)  no visible difference  0.21 mm thinner  0.1 g lighter  +70.00

Materials that can't make this pair
  Trivex  no blank makes the right lens

RIGHT LENS
Prescription   -3.00 -0.50 x 170 (or -3.50 +0.50 x 80)
Blank needed   64.413 mm across, with the pupil at 40.5,27

The right lens of each pair (mm)
  Material       Blank  Center  Thinnest edge  Thickest edge  Weight  Price
  Polycarbonate  PC-A     1.50           2.25           4.46   4.6 g  45.00
  CR-39          CR-B     2.00           2.87           5.31   6.4 g  90.00
  CR-39          CR-A     2.00           2.88           5.52   6.5 g  20.00

The right lens in Polycarbonate, facing the wearer (nasal side on the right)
                   2.86               2.25
            X#####oooooo........................       2.74
            #                                   ........ooo
           ##                                             o
           #                                              ..
           #                                               .
           #                                               .
          ##                                               ..
          #                                                 .
     4.10 ##                           +                    . 2.73
           #                                               ..
           ##                                            ..
            ##                                          ..
             #                                         ..
             ##                                       ..
              ##                                     ..
               #                                    .. 2.62
               ###                             ......
                 #####oooooo            ........
                3.73       oooooooooo...
                                      2.80
  + pupil   . o # thin to thick   X thickest: 4.46 mm at 152°, upper temporal

Where the thickest edge falls
  Polycarbonate       4.46 mm at 152°, upper temporal
  CR-39 (CR-B, CR-T)  5.31 mm at 152°, upper temporal
  CR-39 (CR-A, CR-T)  5.52 mm at 152°, upper temporal

Edge thickness all the way around the right lens (mm)
  Angle  Toward          Polycarbonate  CR-39 (CR-B, CR-T)  CR-39 (CR-A, CR-T)
     0°  nasal                    2.73                3.41                3.45
    15°                           2.76                3.44                3.48
    30°                           3.01                3.73                3.78
    45°  upper nasal              2.74                3.42                3.46
    60°                           2.40                3.04                3.06
    75°                           2.27                2.90                2.91
    90°  top                      2.25                2.87                2.89
   105°                           2.32                2.95                2.97
   120°                           2.46                3.11                3.14
   135°  upper temporal           2.86                3.56                3.61
   150°                           4.08                4.90                5.06
   165°                           4.09                4.91                5.07
   180°  temporal                 4.10                4.92                5.09
   195°                           3.89                4.70                4.84
   210°                           4.09                4.91                5.07
   225°  lower temporal           3.73                4.53                4.65
   240°                           3.26                4.02                4.09
   255°                           3.12                3.85                3.91
   270°  bottom                   2.80                3.50                3.54
   285°                           2.68                3.36                3.39
   300°                           2.71                3.40                3.44
   315°  lower nasal              2.62                3.29                3.32
   330°                           2.50                3.15                3.18
   345°                           2.55                3.21                3.24

Curves (diopters at index 1.530, and radii in mm)
  Material            Front  Back at 170°  Radius  Back at 80°  Radius
  Polycarbonate        4.00         -6.73   78.75        -7.18   73.79
  CR-39 (CR-B, CR-T)   2.00         -5.20  101.97        -5.73   92.50
  CR-39 (CR-A, CR-T)   4.00         -7.21   73.48        -7.75   68.43

Blanks that can't make this lens
  CR-39   CR-S  too small to cover the outline: 60 mm across
  CR-39   CR-T  too small to cover the outline: 60 mm across
  Trivex  TX-S  too small to cover the outline: 60 mm across

LEFT LENS
Prescription   -1.50 sphere
Blank needed   57.141 mm across, with the pupil at -36,26.5

The left lens of each pair (mm)
  Material       Blank  Center  Thinnest edge  Thickest edge  Weight  Price
  Polycarbonate  PC-A     1.50           1.86           2.61   3.7 g  45.00
  CR-39          CR-T     2.00           2.41           3.28   5.2 g  15.00
  CR-39          CR-T     2.00           2.41           3.28   5.2 g  15.00

The left lens in Polycarbonate, facing the wearer (temporal side on the right)
                                  1.86              2.17
               2.12    ..........................ooooo####X
            ####oooooo.                                   #
            #                                             ##
           ##                                              #
           #                                               #
           #                                               #
          ##                                               ##
          #                                                 #
     2.41 #                        +                       ## 2.40
          ##                                               #
            oo                                            oo
             oo                                          oo
              oo                                         o
               oo                                       oo
                oo                                     #o
                 oo                                    #
                  oooooo                             ###
              2.24     oo......            ooooooooo##
                               ....ooo...ooo          2.37
                                  2.10
  + pupil   . o # thin to thick   X thickest: 2.61 mm at 33°, upper temporal

Where the thickest edge falls
  Polycarbonate       2.61 mm at 33°, upper temporal
  CR-39 (CR-B, CR-T)  3.28 mm at 33°, upper temporal
  CR-39 (CR-A, CR-T)  3.28 mm at 33°, upper temporal

Edge thickness all the way around the left lens (mm)
  Angle  Toward          Polycarbonate  CR-39 (CR-B, CR-T)  CR-39 (CR-A, CR-T)
     0°  temporal                 2.40                3.04                3.04
    15°                           2.42                3.06                3.06
    30°                           2.56                3.22                3.22
    45°  upper temporal           2.17                2.78                2.78
    60°                           1.96                2.53                2.53
    75°                           1.87                2.44                2.44
    90°  top                      1.86                2.42                2.42
   105°                           1.87                2.43                2.43
   120°                           1.94                2.51                2.51
   135°  upper nasal              2.12                2.72                2.72
   150°                           2.55                3.21                3.21
   165°                           2.41                3.05                3.05
   180°  nasal                    2.41                3.05                3.05
   195°                           2.25                2.87                2.87
   210°                           2.20                2.81                2.81
   225°  lower nasal              2.24                2.86                2.86
   240°                           2.09                2.69                2.69
   255°                           2.06                2.64                2.64
   270°  bottom                   2.10                2.70                2.70
   285°                           2.10                2.70                2.70
   300°                           2.17                2.77                2.77
   315°  lower temporal           2.37                3.00                3.00
   330°                           2.34                2.97                2.97
   345°                           2.31                2.94                2.94

Curves (diopters at index 1.530, and radii in mm)
  Material            Front  Back at 180°  Radius  Back at 90°  Radius
  Polycarbonate        4.00         -5.37   98.63        -5.37   98.63
  CR-39 (CR-B, CR-T)   3.00         -4.61  115.02        -4.61  115.02
  CR-39 (CR-A, CR-T)   3.00         -4.61  115.02        -4.61  115.02
