Prescription   -4.00 sphere
Outline        taken as the left lens's own, not mirrored
Blank needed   54.038 mm across, with the pupil at -3,2
Thinnest lens  1.74 high index, from blank UH-1: 3.31 mm at its thickest
Best value     1.67 high index, from blank HI-2: 3.66 mm for 120.00, the cheapest that looks as thin
Costs less     Polycarbonate, from blank PC-2: 4.07 mm for 45.00, the cheapest that looks as thin as the best value

The thinnest lens in each material (mm)
  Material         Blank  Center  Thinnest edge  Thickest edge  Weight   Price
  1.74 high index  UH-1     1.30           1.61           3.31   3.2 g  190.00
  1.67 high index  HI-2     1.40           1.74           3.66   3.2 g  120.00
  Polycarbonate    PC-2     1.50           1.89           4.07   3.1 g   45.00
  Trivex           TX-2     1.50           1.93           4.36   3.0 g   70.00
  CR-39            CR-2     2.00           2.46           5.05   4.4 g   20.00

Against CR-39, the cheapest of these (0.5 mm at the thickest point counts as visible)
  1.74 high index  visibly thinner  1.74 mm thinner  1.2 g lighter  +170.00
  1.67 high index  visibly thinner  1.39 mm thinner  1.2 g lighter  +100.00
  Polycarbonate    visibly thinner  0.98 mm thinner  1.3 g lighter   +25.00
  Trivex           visibly thinner  0.69 mm thinner  1.4 g lighter   +50.00

The left lens in 1.74 high index, facing the wearer (temporal side on the right)
          2.56
          X###
          #  ##oooooo
          #         o......    1.61
          #               ..........        1.79
          #                        .............ooo
          o                                       ooooo
          o                                           o##
          o                                             ###
          o                                               ##
     2.51 oo                    +                          ## 3.31
           oo                                             ##
            oo                                           ##
             oo                                         ##
              oo                                       ##
               oo                                     ##
                oo                                   ##
                 oo                             ooo###
             2.33 oooooooo                ooooooo
                         .....oooo  ooooooo      2.51
                                 oooo
                               2.21
  + pupil   . o # thin to thick   X thickest: 3.31 mm at 141°, upper nasal

Where the thickest edge falls
  1.74 high index  3.31 mm at 141°, upper nasal
  1.67 high index  3.66 mm at 141°, upper nasal
  Polycarbonate    4.07 mm at 141°, upper nasal
  Trivex           4.36 mm at 141°, upper nasal
  CR-39            5.05 mm at 141°, upper nasal

Edge thickness all the way around the left lens (mm)
  Angle  Toward          1.74 high index  1.67 high index  Polycarbonate  Trivex  CR-39
     0°  temporal                   3.31             3.66           4.07    4.35   5.04
    15°                             2.71             2.97           3.29    3.48   4.12
    30°                             2.12             2.32           2.54    2.65   3.23
    45°  upper temporal             1.79             1.94           2.11    2.18   2.72
    60°                             1.66             1.80           1.95    2.00   2.53
    75°                             1.61             1.75           1.89    1.94   2.46
    90°  top                        1.61             1.75           1.90    1.94   2.47
   105°                             1.68             1.82           1.97    2.02   2.56
   120°                             1.89             2.05           2.24    2.32   2.87
   135°  upper nasal                2.56             2.81           3.10    3.27   3.89
   150°                             2.92             3.21           3.56    3.78   4.44
   165°                             2.60             2.85           3.15    3.33   3.95
   180°  nasal                      2.51             2.75           3.04    3.20   3.81
   195°                             2.29             2.50           2.76    2.89   3.48
   210°                             2.24             2.45           2.69    2.82   3.41
   225°  lower nasal                2.33             2.55           2.80    2.94   3.54
   240°                             2.23             2.43           2.68    2.80   3.39
   255°                             2.16             2.36           2.59    2.70   3.28
   270°  bottom                     2.21             2.42           2.65    2.78   3.36
   285°                             2.29             2.50           2.75    2.88   3.47
   300°                             2.31             2.53           2.78    2.92   3.52
   315°  lower temporal             2.51             2.75           3.03    3.20   3.81
   330°                             2.86             3.14           3.48    3.69   4.34
   345°                             2.94             3.24           3.59    3.82   4.47

Curves (diopters at index 1.530, and radii in mm)
  Material         Front  Back at 180°  Radius  Back at 90°  Radius
  1.74 high index   1.00         -3.89  136.41        -3.89  136.41
  1.67 high index   2.00         -5.19  102.08        -5.19  102.08
  Polycarbonate     2.00         -5.62   94.27        -5.62   94.27
  Trivex            2.00         -6.00   88.28        -6.00   88.28
  CR-39             2.00         -6.26   84.64        -6.26   84.64
