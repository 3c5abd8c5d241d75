Right eye      -3.00 sphere
Left eye       -1.75 sphere
Thinnest pair  1.74 high index, from blanks UH-2 and UH-2: 3.24 mm at its thickest
Best value     1.67 high index, from blanks HI-2 and HI-2: 3.55 mm for 240.00, the cheapest that looks as thin
Costs less     Polycarbonate, from blanks PC-C and PC-D: 3.95 mm for 75.00, the cheapest that looks as thin as the best value

The thinnest pair in each material (mm)
  Material         Right  Left  Thickest  Weight   Price
  1.74 high index  UH-2   UH-2      3.24   8.4 g  420.00
  1.67 high index  HI-2   HI-2      3.55   8.4 g  240.00
  Polycarbonate    PC-A   PC-D      3.85   8.6 g  120.00
  CR-39            CR-2   CR-2      4.90  11.6 g   40.00

Against CR-39, the cheapest of these (0.5 mm at the thickest point counts as visible)
  1.74 high index  visibly thinner  1.66 mm thinner  3.2 g lighter  +380.00
  1.67 high index  visibly thinner  1.35 mm thinner  3.2 g lighter  +200.00
  Polycarbonate    visibly thinner  1.05 mm thinner  3.0 g lighter   +80.00

RIGHT LENS
Prescription   -3.00 sphere
Blank needed   60.902 mm across, with the pupil at 38.5,27

The right lens of each pair (mm)
  Material         Blank  Center  Thinnest edge  Thickest edge  Weight   Price
  1.74 high index  UH-2     1.30           1.81           3.24   4.5 g  210.00
  1.67 high index  HI-2     1.40           1.97           3.55   4.5 g  120.00
  Polycarbonate    PC-A     1.40           2.05           3.85   4.2 g   90.00
  CR-39            CR-2     2.00           2.76           4.90   6.2 g   20.00

The right lens in 1.74 high index, facing the wearer (nasal side on the right)
                  2.29              1.82
            X####oooooo.........................     2.18
            #                                   .....oooooo
           ##                                             o
           #                                              oo
           #                                               o
           #                                               o
          ##                                               oo
          #                                                 o
     3.00 ##                         +                      o 2.43
           #                                               oo
           ##                                            .o
            ##                                          ..
             #                                         ..
             ##                                       ..
              ##                                     ..
               #                                    o.
               ###                             ...ooo 2.28
                 ###oooooooo            ........
              2.77         ooooooooo....
                                    2.21
  + pupil   . o # thin to thick   X thickest: 3.24 mm at 150°, upper temporal

Where the thickest edge falls
  1.74 high index  3.24 mm at 150°, upper temporal
  1.67 high index  3.55 mm at 150°, upper temporal
  Polycarbonate    3.85 mm at 150°, upper temporal
  CR-39            4.90 mm at 150°, upper temporal

Edge thickness all the way around the right lens (mm)
  Angle  Toward          1.74 high index  1.67 high index  Polycarbonate  CR-39
     0°  nasal                      2.43             2.65           2.82   3.68
    15°                             2.43             2.65           2.82   3.68
    30°                             2.61             2.84           3.04   3.94
    45°  upper nasal                2.18             2.38           2.51   3.31
    60°                             1.93             2.09           2.19   2.93
    75°                             1.83             1.99           2.07   2.79
    90°  top                        1.82             1.97           2.05   2.77
   105°                             1.86             2.02           2.10   2.82
   120°                             1.98             2.15           2.25   3.00
   135°  upper temporal             2.29             2.49           2.64   3.46
   150°                             3.19             3.49           3.78   4.82
   165°                             3.00             3.28           3.54   4.52
   180°  temporal                   3.00             3.28           3.54   4.53
   195°                             2.83             3.09           3.33   4.28
   210°                             2.89             3.16           3.40   4.36
   225°  lower temporal             2.77             3.03           3.25   4.19
   240°                             2.44             2.66           2.83   3.69
   255°                             2.33             2.54           2.69   3.53
   270°  bottom                     2.21             2.41           2.55   3.36
   285°                             2.15             2.34           2.47   3.26
   300°                             2.21             2.40           2.54   3.34
   315°  lower nasal                2.28             2.49           2.63   3.46
   330°                             2.21             2.41           2.54   3.35
   345°                             2.27             2.47           2.62   3.44

Curves (diopters at index 1.530, and radii in mm)
  Material         Front  Back at 180°  Radius  Back at 90°  Radius
  1.74 high index   2.00         -4.17  127.18        -4.17  127.18
  1.67 high index   2.00         -4.40  120.59        -4.40  120.59
  Polycarbonate     2.00         -4.72  112.35        -4.72  112.35
  CR-39             2.00         -5.20  101.97        -5.20  101.97

LEFT LENS
Prescription   -1.75 sphere
Blank needed   60.902 mm across, with the pupil at -38.5,27

The left lens of each pair (mm)
  Material         Blank  Center  Thinnest edge  Thickest edge  Weight   Price
  1.74 high index  UH-2     1.30           1.60           2.43   3.9 g  210.00
  1.67 high index  HI-2     1.40           1.73           2.65   3.9 g  120.00
  Polycarbonate    PC-D     1.80           2.18           3.22   4.4 g   30.00
  CR-39            CR-2     2.00           2.44           3.67   5.4 g   20.00

The left lens in 1.74 high index, facing the wearer (temporal side on the right)
                                1.60             1.87
              1.81     .........................oooooo####X
            oooooo.....                                   #
            o                                             ##
           oo                                              #
           o                                               #
           o                                               #
          oo                                               ##
          o                                                 #
     1.96 o                      +                         ## 2.29
          oo                                               #
            o.                                            ##
             ..                                          ##
              ..                                         #
               ..                                       ##
                ..                                     ##
                 .o                                    #
             1.87 ooo...                             ###
                       ........            oooooooo###
                               ....ooooooooo         2.15
                                1.83
  + pupil   . o # thin to thick   X thickest: 2.43 mm at 30°, upper temporal

Where the thickest edge falls
  1.74 high index  2.43 mm at 30°, upper temporal
  1.67 high index  2.65 mm at 30°, upper temporal
  Polycarbonate    3.22 mm at 30°, upper temporal
  CR-39            3.67 mm at 30°, upper temporal

Edge thickness all the way around the left lens (mm)
  Angle  Toward          1.74 high index  1.67 high index  Polycarbonate  CR-39
     0°  temporal                   2.29             2.49           3.04   3.46
    15°                             2.28             2.49           3.04   3.46
    30°                             2.40             2.61           3.18   3.62
    45°  upper temporal             1.87             2.04           2.52   2.85
    60°                             1.69             1.84           2.30   2.58
    75°                             1.62             1.76           2.21   2.48
    90°  top                        1.60             1.73           2.18   2.45
   105°                             1.61             1.74           2.19   2.46
   120°                             1.67             1.80           2.26   2.54
   135°  upper nasal                1.81             1.97           2.44   2.76
   150°                             2.06             2.24           2.75   3.12
   165°                             1.96             2.13           2.63   2.97
   180°  nasal                      1.96             2.13           2.63   2.97
   195°                             1.86             2.02           2.51   2.83
   210°                             1.83             1.99           2.47   2.78
   225°  lower nasal                1.87             2.03           2.52   2.85
   240°                             1.83             1.98           2.46   2.78
   255°                             1.79             1.95           2.42   2.73
   270°  bottom                     1.83             1.99           2.47   2.79
   285°                             1.90             2.06           2.55   2.89
   300°                             1.96             2.13           2.63   2.98
   315°  lower temporal             2.15             2.34           2.87   3.26
   330°                             2.22             2.42           2.96   3.37
   345°                             2.19             2.38           2.92   3.32

Curves (diopters at index 1.530, and radii in mm)
  Material         Front  Back at 180°  Radius  Back at 90°  Radius
  1.74 high index   2.00         -3.27  162.27        -3.27  162.27
  1.67 high index   2.00         -3.40  155.93        -3.40  155.93
  Polycarbonate     2.00         -3.59  147.72        -3.59  147.72
  CR-39             2.00         -3.87  137.04        -3.87  137.04
