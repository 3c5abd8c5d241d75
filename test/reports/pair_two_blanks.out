Right eye      -5.00 sphere
Left eye       +1.50 -0.50 x 10 (or +1.00 +0.50 x 100)
Thinnest pair  1.67 high index, from blanks HI-1 and HI-3: 4.98 mm at its thickest
Best value     1.67 high index, from blanks HI-1 and HI-3: 4.98 mm for 240.00, the cheapest that looks as thin

The thinnest pair in each material (mm)
  Material         Right  Left  Thickest  Weight   Price
  1.67 high index  HI-1   HI-3      4.98   9.2 g  240.00
  CR-39            CR-3   CR-3      7.16  11.8 g   40.00

Against CR-39, the cheapest of these (1 mm at the thickest point counts as visible)
  1.67 high index  visibly thinner  2.18 mm thinner  2.6 g lighter  +200.00

RIGHT LENS
Prescription   -5.00 sphere
Blank needed   60.902 mm across, with the pupil at 38.5,27

The right lens of each pair (mm)
  Material         Blank  Center  Thinnest edge  Thickest edge  Weight   Price
  1.67 high index  HI-1     1.40           2.35           4.98   5.5 g  120.00
  CR-39            CR-3     2.00           3.29           7.16   7.6 g   20.00

The right lens in 1.67 high index, facing the wearer (nasal side on the right)
                  3.22              2.35
            X####oooooo.........................     3.02
            #                                   .....oooooo
           ##                                             o
           #                                              oo
           #                                               o
           #                                               o
          ##                                               oo
          #                                                 o
     4.53 ##                         +                      o 3.48
           #                                               oo
           ##                                            .o
            ##                                          ..
             #                                         ..
             ##                                       ..
              ##                                     ..
               #                                    o.
               ###                             ...ooo 3.21
                 ###oooooooo            ........
              4.11         ooooooooo....
                                    3.08
  + pupil   . o # thin to thick   X thickest: 4.98 mm at 150°, upper temporal

Where the thickest edge falls
  1.67 high index  4.98 mm at 150°, upper temporal
  CR-39            7.16 mm at 150°, upper temporal

Edge thickness all the way around the right lens (mm)
  Angle  Toward          1.67 high index  CR-39
     0°  nasal                      3.48   4.91
    15°                             3.48   4.91
    30°                             3.80   5.38
    45°  upper nasal                3.02   4.24
    60°                             2.55   3.58
    75°                             2.38   3.33
    90°  top                        2.35   3.30
   105°                             2.43   3.40
   120°                             2.65   3.71
   135°  upper temporal             3.22   4.52
   150°                             4.88   7.01
   165°                             4.52   6.46
   180°  temporal                   4.53   6.46
   195°                             4.22   5.99
   210°                             4.33   6.16
   225°  lower temporal             4.11   5.83
   240°                             3.49   4.92
   255°                             3.29   4.63
   270°  bottom                     3.08   4.33
   285°                             2.96   4.16
   300°                             3.07   4.31
   315°  lower nasal                3.21   4.51
   330°                             3.07   4.32
   345°                             3.19   4.48

Curves (diopters at index 1.530, and radii in mm)
  Material         Front  Back at 180°  Radius  Back at 90°  Radius
  1.67 high index   1.00         -4.99  106.30        -4.99  106.30
  CR-39             3.25         -8.58   61.74        -8.58   61.74

LEFT LENS
Prescription   +1.50 -0.50 x 10 (or +1.00 +0.50 x 100)
Blank needed   60.034 mm across, with the pupil at -38,27

The left lens of each pair (mm)
  Material         Blank  Center  Thinnest edge  Thickest edge  Weight   Price
  1.67 high index  HI-3     1.99           1.01           1.80   3.7 g  120.00
  CR-39            CR-3     2.32           1.01           2.07   4.2 g   20.00

The left lens in 1.67 high index, facing the wearer (temporal side on the right)
                                1.80              1.51
              1.62     #######X#################oooooo.....
            ooooo######                                   .
            o                                             ..
           oo                                              .
           o                                               .
           o                                               .
          oo                                               ..
          o                                                 .
     1.36 o                      +                         .. 1.11
          oo                                               .
            oo                                            ..
             oo                                          ..
              oo                                         .
               oo                                       ..
                oo                                     .o
                 oo                                    .
             1.50 ooo###                             oo.
                       ########            ###oooooooo
                               #############         1.38
                                1.65
  + pupil   . o # thin to thick   X thickest: 1.80 mm at 100°, top

Where the thickest edge falls
  1.67 high index  1.80 mm at 100°, top
  CR-39            2.07 mm at 98°, top

Edge thickness all the way around the left lens (mm)
  Angle  Toward          1.67 high index  CR-39
     0°  temporal                   1.11   1.15
    15°                             1.11   1.14
    30°                             1.01   1.01
    45°  upper temporal             1.51   1.68
    60°                             1.70   1.93
    75°                             1.77   2.03
    90°  top                        1.80   2.06
   105°                             1.80   2.06
   120°                             1.75   2.00
   135°  upper nasal                1.62   1.82
   150°                             1.35   1.47
   165°                             1.39   1.51
   180°  nasal                      1.36   1.47
   195°                             1.44   1.59
   210°                             1.50   1.66
   225°  lower nasal                1.50   1.66
   240°                             1.59   1.78
   255°                             1.65   1.87
   270°  bottom                     1.65   1.87
   285°                             1.62   1.83
   300°                             1.56   1.74
   315°  lower temporal             1.38   1.50
   330°                             1.28   1.36
   345°                             1.24   1.32

Curves (diopters at index 1.530, and radii in mm)
  Material         Front  Back at 10°  Radius  Back at 100°  Radius
  1.67 high index   3.00        -1.82  291.52         -2.22  239.11
  CR-39             3.25        -1.67  317.54         -2.20  240.78

Blanks that can't make this lens
  CR-39            CR-1  too flat: its back would be convex
  1.67 high index  HI-1  too flat: its back would be convex
