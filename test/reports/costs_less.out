Prescription   -3.00 sphere
Blank needed   60.754 mm across, with the pupil at 3,2
Thinnest lens  1.74 high index, from blank UH-2: 3.23 mm at its thickest
Best value     1.67 high index, from blank HI-2: 3.54 mm for 120.00, the cheapest that looks as thin
Costs less     Polycarbonate, from blank PC-2: 3.94 mm for 45.00, the cheapest that looks as thin as the best value

The thinnest lens in each material (mm)
  Material         Blank  Center  Thinnest edge  Thickest edge  Weight   Price
  1.74 high index  UH-2     1.30           1.85           3.23   5.0 g  210.00
  1.67 high index  HI-2     1.40           2.01           3.54   5.0 g  120.00
  Polycarbonate    PC-2     1.50           2.19           3.94   4.9 g   45.00
  Trivex           TX-2     1.50           2.27           4.20   4.7 g   70.00
  CR-39            CR-2     2.00           2.82           4.88   6.8 g   20.00

Against CR-39, the cheapest of these (0.5 mm at the thickest point counts as visible)
  1.74 high index  visibly thinner  1.65 mm thinner  1.8 g lighter  +190.00
  1.67 high index  visibly thinner  1.34 mm thinner  1.8 g lighter  +100.00
  Polycarbonate    visibly thinner  0.94 mm thinner  1.9 g lighter   +25.00
  Trivex           visibly thinner  0.68 mm thinner  2.1 g lighter   +50.00

The right lens in 1.74 high index, facing the wearer (nasal side on the right)
                 2.44                1.85
                 #ooooooo........................     2.21
             #####                              ......oo
           ###                                         oooo
           X                                              oo
          ##                                               oo
          #                                                 o
          #                                                 o
          #                                                 o
     3.08 #                           +                     o 2.42
          ##                                               oo
           #                                               o
           #                                               o
           #                                               o
            #                                             o
            ##                                           oo
             ###                                       ooo
               ###                                   ooo
                  ####ooooo                 ...oooooo   2.53
               2.84        oooo.............
                                     2.17
  + pupil   . o # thin to thick   X thickest: 3.23 mm at 161°, temporal

Where the thickest edge falls
  1.74 high index  3.23 mm at 161°, temporal
  1.67 high index  3.54 mm at 161°, temporal
  Polycarbonate    3.94 mm at 161°, temporal
  Trivex           4.20 mm at 161°, temporal
  CR-39            4.88 mm at 161°, temporal

Edge thickness all the way around the right lens (mm)
  Angle  Toward          1.74 high index  1.67 high index  Polycarbonate  Trivex  CR-39
     0°  nasal                      2.42             2.64           2.90    3.06   3.66
    15°                             2.51             2.74           3.02    3.19   3.80
    30°                             2.47             2.69           2.97    3.13   3.73
    45°  upper nasal                2.21             2.40           2.64    2.76   3.34
    60°                             1.99             2.16           2.37    2.46   3.02
    75°                             1.88             2.04           2.23    2.31   2.86
    90°  top                        1.85             2.01           2.20    2.27   2.82
   105°                             1.90             2.07           2.26    2.34   2.90
   120°                             2.07             2.25           2.46    2.57   3.14
   135°  upper temporal             2.44             2.66           2.93    3.08   3.68
   150°                             3.02             3.30           3.67    3.90   4.56
   165°                             3.22             3.53           3.92    4.18   4.86
   180°  temporal                   3.08             3.37           3.74    3.99   4.65
   195°                             3.10             3.39           3.77    4.01   4.68
   210°                             3.13             3.43           3.81    4.06   4.73
   225°  lower temporal             2.84             3.10           3.43    3.64   4.28
   240°                             2.45             2.67           2.94    3.10   3.70
   255°                             2.23             2.43           2.67    2.80   3.38
   270°  bottom                     2.17             2.36           2.59    2.71   3.29
   285°                             2.22             2.42           2.66    2.78   3.36
   300°                             2.37             2.58           2.84    2.99   3.58
   315°  lower nasal                2.53             2.76           3.05    3.22   3.83
   330°                             2.53             2.76           3.05    3.22   3.83
   345°                             2.43             2.65           2.92    3.08   3.68

Curves (diopters at index 1.530, and radii in mm)
  Material         Front  Back at 180°  Radius  Back at 90°  Radius
  1.74 high index   2.00         -4.17  127.18        -4.17  127.18
  1.67 high index   2.00         -4.40  120.59        -4.40  120.59
  Polycarbonate     2.00         -4.72  112.35        -4.72  112.35
  Trivex            2.00         -5.00  105.92        -5.00  105.92
  CR-39             2.00         -5.20  101.97        -5.20  101.97

Blanks that can't make this lens
  1.74 high index  UH-1  too small to cover the outline: 60 mm across
