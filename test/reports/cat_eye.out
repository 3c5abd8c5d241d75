Prescription   +1.00 -1.00 x 50 (or 0.00 +1.00 x 140)
Blank needed   62.129 mm across, with the pupil at 2,2
Thinnest lens  1.74 high index, from blank UH-2: 1.37 mm at its thickest
Best value     Polycarbonate, from blank PC-2: 1.50 mm for 45.00, the cheapest that looks as thin

The thinnest lens in each material (mm)
  Material         Blank  Center  Thinnest edge  Thickest edge  Weight   Price
  1.74 high index  UH-2     1.37           1.01           1.37   2.2 g  210.00
  1.67 high index  HI-2     1.41           1.01           1.41   2.1 g  120.00
  Polycarbonate    PC-2     1.50           1.05           1.50   2.0 g   45.00
  Trivex           TX-2     1.51           1.01           1.51   1.8 g   70.00
  CR-39            CR-2     2.00           1.47           2.00   2.9 g   20.00

Against CR-39, the cheapest of these (0.5 mm at the thickest point counts as visible)
  1.74 high index  visibly thinner        0.63 mm thinner  0.7 g lighter  +190.00
  1.67 high index  visibly thinner        0.59 mm thinner  0.8 g lighter  +100.00
  Polycarbonate    visibly thinner        0.50 mm thinner  0.9 g lighter   +25.00
  Trivex           no visible difference  0.49 mm thinner  1.1 g lighter   +50.00

The right lens in 1.74 high index, facing the wearer (nasal side on the right)
          ####    1.37
          #  ######X
          #         #######         1.33
          #               ##########            1.27
          #                        ##############oo
          #                                       ooooo
          #                                           ooo
          #                                             ooo
          o                                               oo
     1.18 oo                         +                     ## 1.24
           oo                                             ##
            oo                                           ##
             ..                                         ##
              ..                                       ##
               ..                                     ##
                ..                                   ##
                 ..                             ######
                  ........                #######    1.37
                1.04     ...oooooo  oo#####
                                 oooo
                                    1.24
  + pupil   . o # thin to thick   X thickest: 1.37 mm at 140°, upper temporal

Where the thickest edge falls
  1.74 high index  1.37 mm at 140°, upper temporal
  1.67 high index  1.41 mm at 141°, upper temporal
  Polycarbonate    1.50 mm at 138°, upper temporal
  Trivex           1.51 mm at 138°, upper temporal
  CR-39            2.00 mm at 139°, upper temporal

Edge thickness all the way around the right lens (mm)
  Angle  Toward          1.74 high index  1.67 high index  Polycarbonate  Trivex  CR-39
     0°  nasal                      1.24             1.26           1.33    1.32   1.80
    15°                             1.22             1.24           1.31    1.30   1.77
    30°                             1.21             1.24           1.30    1.29   1.77
    45°  upper nasal                1.27             1.29           1.37    1.36   1.84
    60°                             1.29             1.33           1.40    1.40   1.89
    75°                             1.31             1.35           1.43    1.43   1.92
    90°  top                        1.33             1.37           1.45    1.45   1.94
   105°                             1.34             1.38           1.47    1.47   1.96
   120°                             1.36             1.40           1.48    1.49   1.98
   135°  upper temporal             1.37             1.41           1.50    1.51   2.00
   150°                             1.36             1.39           1.48    1.49   1.98
   165°                             1.28             1.31           1.39    1.39   1.87
   180°  temporal                   1.18             1.20           1.26    1.25   1.72
   195°                             1.12             1.13           1.18    1.16   1.63
   210°                             1.05             1.06           1.10    1.07   1.53
   225°  lower temporal             1.04             1.05           1.09    1.05   1.52
   240°                             1.12             1.13           1.18    1.16   1.62
   255°                             1.17             1.19           1.25    1.23   1.71
   270°  bottom                     1.24             1.26           1.33    1.33   1.80
   285°                             1.30             1.34           1.42    1.42   1.90
   300°                             1.35             1.38           1.47    1.48   1.97
   315°  lower nasal                1.37             1.41           1.50    1.51   2.00
   330°                             1.36             1.40           1.49    1.50   1.99
   345°                             1.32             1.36           1.44    1.44   1.93

Curves (diopters at index 1.530, and radii in mm)
  Material         Front  Back at 50°  Radius  Back at 140°  Radius
  1.74 high index   2.00        -1.28  413.00         -2.00  264.42
  1.67 high index   2.00        -1.21  439.01         -2.00  264.44
  Polycarbonate     2.00        -1.10  481.93         -2.00  264.45
  Trivex            2.00        -1.00  527.91         -2.00  264.48
  CR-39             2.00        -0.94  563.37         -2.01  264.34

Blanks that can't make this lens
  1.74 high index  UH-1  too small to cover the outline: 60 mm across
