Prescription   +3.00 -1.00 x 40 (or +2.00 +1.00 x 130)
Blank needed   60.754 mm across, with the pupil at 3,2
Thinnest lens  1.74 high index, from blank UH-5: 2.81 mm at its thickest
Best value     CR-39, from blank CR-4: 3.64 mm for 20.00, the cheapest; a visibly thinner lens costs 120.00

The thinnest lens in each material (mm)
  Material         Blank  Center  Thinnest edge  Thickest edge  Weight   Price
  1.74 high index  UH-5     2.81           1.01           2.39   5.9 g  210.00
  1.67 high index  HI-5     3.00           1.01           2.54   5.7 g  120.00
  Polycarbonate    PC-6     3.29           1.01           2.76   5.5 g   45.00
  Trivex           TX-6     3.53           1.00           2.95   5.4 g   70.00
  CR-39            CR-4     3.64           1.00           3.01   6.6 g   20.00

Against CR-39, the cheapest of these (0.5 mm at the thickest point counts as visible)
  1.74 high index  visibly thinner        0.83 mm thinner  0.7 g lighter  +190.00
  1.67 high index  visibly thinner        0.64 mm thinner  0.9 g lighter  +100.00
  Polycarbonate    no visible difference  0.35 mm thinner  1.1 g lighter   +25.00
  Trivex           no visible difference  0.11 mm thinner  1.2 g lighter   +50.00

The right lens in 1.74 high index, facing the wearer (nasal side on the right)
                 2.07                2.38
                 ooo################X############     1.93
             ooooo                              #####ooo
           .oo                                         oooo
           .                                              oo
          ..                                               oo
          .                                                 o
          .                                                 o
          .                                                 o
     1.30 .                           +                     o 1.87
          ..                                               #o
           .                                               #
           .                                               #
           .                                               #
            .                                             #
            ..                                           ##
             ...                                       ###
               ...                                   ###
                  ....ooooo                 #########   2.01
               1.30        oooo#############
                                     2.13
  + pupil   . o # thin to thick   X thickest: 2.39 mm at 97°, top

Where the thickest edge falls
  1.74 high index  2.39 mm at 97°, top
  1.67 high index  2.54 mm at 98°, top
  Polycarbonate    2.76 mm at 98°, top
  Trivex           2.95 mm at 99°, top
  CR-39            3.01 mm at 99°, top

Edge thickness all the way around the right lens (mm)
  Angle  Toward          1.74 high index  1.67 high index  Polycarbonate  Trivex  CR-39
     0°  nasal                      1.87             1.96           2.10    2.21   2.25
    15°                             1.69             1.76           1.88    1.97   1.99
    30°                             1.68             1.74           1.86    1.95   1.97
    45°  upper nasal                1.93             2.02           2.18    2.30   2.33
    60°                             2.16             2.28           2.48    2.63   2.68
    75°                             2.31             2.44           2.66    2.83   2.89
    90°  top                        2.38             2.52           2.75    2.93   2.99
   105°                             2.38             2.53           2.76    2.94   3.00
   120°                             2.31             2.44           2.66    2.83   2.89
   135°  upper temporal             2.07             2.18           2.36    2.50   2.54
   150°                             1.62             1.68           1.78    1.86   1.89
   165°                             1.34             1.37           1.42    1.47   1.49
   180°  temporal                   1.30             1.32           1.37    1.41   1.42
   195°                             1.14             1.15           1.17    1.19   1.19
   210°                             1.02             1.02           1.02    1.02   1.02
   225°  lower temporal             1.30             1.33           1.38    1.42   1.42
   240°                             1.73             1.80           1.93    2.02   2.04
   255°                             2.00             2.10           2.27    2.40   2.44
   270°  bottom                     2.13             2.25           2.43    2.58   2.63
   285°                             2.16             2.28           2.47    2.62   2.67
   300°                             2.11             2.22           2.41    2.55   2.59
   315°  lower nasal                2.01             2.11           2.28    2.41   2.45
   330°                             1.96             2.06           2.22    2.34   2.38
   345°                             1.95             2.05           2.21    2.33   2.37

Curves (diopters at index 1.530, and radii in mm)
  Material         Front  Back at 40°  Radius  Back at 130°  Radius
  1.74 high index   5.00        -2.89  183.17         -3.61  146.63
  1.67 high index   5.25        -2.92  181.38         -3.72  142.51
  Polycarbonate     6.00        -3.37  157.25         -4.27  123.98
  Trivex            6.00        -3.08  171.84         -4.08  129.77
  CR-39             4.00        -0.84  627.89         -1.91  277.73

Blanks that can't make this lens
  CR-39            CR-2  too flat: its back would be convex
  Polycarbonate    PC-2  too flat: its back would be convex
  Trivex           TX-2  too flat: its back would be convex
  1.67 high index  HI-2  too flat: its back would be convex
  1.74 high index  UH-1  too small to cover the outline: 60 mm across
  1.74 high index  UH-2  too flat: its back would be convex
