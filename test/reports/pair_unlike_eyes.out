Right eye      -1.50 sphere
Left eye       +3.00 -1.00 x 140 (or +2.00 +1.00 x 50)
Thinnest pair  1.74 high index, from blanks UH-5 and UH-5: 2.80 mm at its thickest
Best value     CR-39, from blanks CR-4 and CR-4: 3.64 mm for 40.00, the cheapest; a visibly thinner pair costs 240.00

The thinnest pair in each material (mm)
  Material         Right  Left  Thickest  Weight   Price
  1.74 high index  UH-5   UH-5      2.80  10.0 g  420.00
  1.67 high index  HI-5   HI-5      3.00   9.9 g  240.00
  Polycarbonate    PC-6   PC-6      3.28   9.6 g   90.00
  Trivex           TX-6   TX-6      3.53   9.3 g  140.00
  CR-39            CR-4   CR-4      3.64  12.4 g   40.00

Against CR-39, the cheapest of these (0.5 mm at the thickest point counts as visible)
  1.74 high index  visibly thinner        0.84 mm thinner  2.4 g lighter  +380.00
  1.67 high index  visibly thinner        0.64 mm thinner  2.5 g lighter  +200.00
  Polycarbonate    no visible difference  0.36 mm thinner  2.8 g lighter   +50.00
  Trivex           no visible difference  0.11 mm thinner  3.1 g lighter  +100.00

RIGHT LENS
Prescription   -1.50 sphere
Blank needed   60.678 mm across, with the pupil at 2.96,2

The right lens of each pair (mm)
  Material         Blank  Center  Thinnest edge  Thickest edge  Weight   Price
  1.74 high index  UH-5     1.30           1.59           2.34   4.2 g  210.00
  1.67 high index  HI-5     1.40           1.72           2.56   4.2 g  120.00
  Polycarbonate    PC-6     1.50           1.87           2.86   4.1 g   45.00
  Trivex           TX-6     1.50           1.90           3.01   3.9 g   70.00
  CR-39            CR-4     2.00           2.42           3.49   5.8 g   20.00

The right lens in 1.74 high index, facing the wearer (nasal side on the right)
                 1.90                1.59
                 #ooooooo........................     1.78
             #####                              ......oo
           ###                                         oooo
           X                                              oo
          ##                                               oo
          #                                                 o
          #                                                 o
          #                                                 o
     2.26 #                           +                     o 1.89
          ##                                               oo
           #                                               o
           #                                               o
           #                                               o
            #                                             o
            ##                                           oo
             ###                                       ooo
               ###                                   ooo
                  ###oooooo                 ...oooooo   1.95
               2.12        oooo.............
                                     1.76
  + pupil   . o # thin to thick   X thickest: 2.34 mm at 161°, temporal

Where the thickest edge falls
  1.74 high index  2.34 mm at 161°, temporal
  1.67 high index  2.56 mm at 161°, temporal
  Polycarbonate    2.86 mm at 161°, temporal
  Trivex           3.01 mm at 161°, temporal
  CR-39            3.49 mm at 161°, temporal

Edge thickness all the way around the right lens (mm)
  Angle  Toward          1.74 high index  1.67 high index  Polycarbonate  Trivex  CR-39
     0°  nasal                      1.89             2.06           2.26    2.34   2.85
    15°                             1.94             2.11           2.33    2.41   2.93
    30°                             1.92             2.09           2.30    2.38   2.89
    45°  upper nasal                1.78             1.93           2.11    2.17   2.69
    60°                             1.66             1.80           1.96    2.01   2.52
    75°                             1.60             1.73           1.88    1.92   2.44
    90°  top                        1.59             1.72           1.87    1.90   2.42
   105°                             1.61             1.75           1.90    1.94   2.46
   120°                             1.70             1.84           2.01    2.06   2.58
   135°  upper temporal             1.90             2.07           2.27    2.35   2.86
   150°                             2.22             2.43           2.70    2.83   3.32
   165°                             2.33             2.55           2.85    2.99   3.48
   180°  temporal                   2.26             2.47           2.75    2.88   3.37
   195°                             2.27             2.48           2.76    2.89   3.38
   210°                             2.29             2.50           2.79    2.92   3.41
   225°  lower temporal             2.12             2.31           2.56    2.67   3.18
   240°                             1.91             2.07           2.28    2.36   2.87
   255°                             1.79             1.94           2.13    2.19   2.71
   270°  bottom                     1.76             1.91           2.08    2.14   2.66
   285°                             1.78             1.94           2.12    2.18   2.70
   300°                             1.86             2.03           2.22    2.30   2.81
   315°  lower nasal                1.95             2.13           2.34    2.43   2.94
   330°                             1.95             2.13           2.34    2.43   2.94
   345°                             1.90             2.07           2.27    2.35   2.86

Curves (diopters at index 1.530, and radii in mm)
  Material         Front  Back at 180°  Radius  Back at 90°  Radius
  1.74 high index   5.00         -6.11   86.78        -6.11   86.78
  1.67 high index   5.25         -6.47   81.86        -6.47   81.86
  Polycarbonate     6.00         -7.39   71.67        -7.39   71.67
  Trivex            6.00         -7.54   70.33        -7.54   70.33
  CR-39             4.00         -5.62   94.36        -5.62   94.36

Blanks that can't make this lens
  1.74 high index  UH-1  too small to cover the outline: 60 mm across

LEFT LENS
Prescription   +3.00 -1.00 x 140 (or +2.00 +1.00 x 50)
Blank needed   60.678 mm across, with the pupil at -2.96,2

The left lens of each pair (mm)
  Material         Blank  Center  Thinnest edge  Thickest edge  Weight   Price
  1.74 high index  UH-5     2.80           1.01           2.38   5.8 g  210.00
  1.67 high index  HI-5     3.00           1.01           2.54   5.7 g  120.00
  Polycarbonate    PC-6     3.28           1.00           2.75   5.5 g   45.00
  Trivex           TX-6     3.53           1.01           2.95   5.4 g   70.00
  CR-39            CR-4     3.64           1.01           3.01   6.6 g   20.00

The left lens in 1.74 high index, facing the wearer (temporal side on the right)
                               2.37               2.06
             1.91     ############X#################oo
               ooo#####                              ooooo
            oooo                                         oo.
           oo                                              .
          oo                                               ..
          o                                                 .
          o                                                 .
          o                                                 .
     1.85 o                     +                           . 1.29
          oo                                               ..
           #                                               .
           #                                               .
           #                                               .
            #                                             .
            ##                                           ..
             ###                                       ...
               ###                                   ...
           2.00   #########                 ooooo....
                           #############oooo        1.29
                               2.12
  + pupil   . o # thin to thick   X thickest: 2.38 mm at 83°, top

Where the thickest edge falls
  1.74 high index  2.38 mm at 83°, top
  1.67 high index  2.54 mm at 82°, top
  Polycarbonate    2.75 mm at 82°, top
  Trivex           2.95 mm at 83°, top
  CR-39            3.01 mm at 83°, top

Edge thickness all the way around the left lens (mm)
  Angle  Toward          1.74 high index  1.67 high index  Polycarbonate  Trivex  CR-39
     0°  temporal                   1.29             1.33           1.37    1.41   1.43
    15°                             1.34             1.38           1.42    1.47   1.49
    30°                             1.61             1.68           1.77    1.86   1.89
    45°  upper temporal             2.06             2.18           2.35    2.50   2.54
    60°                             2.30             2.44           2.65    2.83   2.89
    75°                             2.37             2.53           2.75    2.94   3.00
    90°  top                        2.37             2.52           2.74    2.93   2.99
   105°                             2.30             2.44           2.65    2.83   2.89
   120°                             2.15             2.28           2.47    2.63   2.68
   135°  upper nasal                1.91             2.02           2.17    2.30   2.33
   150°                             1.66             1.74           1.85    1.94   1.96
   165°                             1.68             1.76           1.87    1.96   1.98
   180°  nasal                      1.85             1.95           2.09    2.21   2.24
   195°                             1.94             2.05           2.19    2.33   2.36
   210°                             1.95             2.06           2.21    2.34   2.38
   225°  lower nasal                2.00             2.11           2.26    2.40   2.44
   240°                             2.10             2.22           2.39    2.55   2.59
   255°                             2.15             2.28           2.46    2.62   2.67
   270°  bottom                     2.12             2.25           2.42    2.58   2.63
   285°                             1.99             2.10           2.26    2.40   2.44
   300°                             1.72             1.80           1.92    2.02   2.04
   315°  lower temporal             1.29             1.33           1.38    1.42   1.43
   330°                             1.01             1.02           1.01    1.02   1.02
   345°                             1.14             1.16           1.17    1.19   1.20

Curves (diopters at index 1.530, and radii in mm)
  Material         Front  Back at 140°  Radius  Back at 50°  Radius
  1.74 high index   5.00         -2.89  183.18        -3.61  146.64
  1.67 high index   5.25         -2.92  181.38        -3.72  142.51
  Polycarbonate     6.00         -3.37  157.26        -4.27  123.99
  Trivex            6.00         -3.08  171.84        -4.08  129.77
  CR-39             4.00         -0.84  627.89        -1.91  277.73

Blanks that can't make this lens
  CR-39            CR-2  too flat: its back would be convex
  Polycarbonate    PC-2  too flat: its back would be convex
  Trivex           TX-2  too flat: its back would be convex
  1.67 high index  HI-2  too flat: its back would be convex
  1.74 high index  UH-1  too small to cover the outline: 60 mm across
  1.74 high index  UH-2  too flat: its back would be convex
