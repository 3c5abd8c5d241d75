Prescription   -1.00 sphere
Blank needed   60.754 mm across, with the pupil at 3,2
Thinnest lens  Polycarbonate, from blank PC-A: 2.65 mm at its thickest
Best value     CR-39, from blank CR-A: 3.00 mm for 20.00, the cheapest that looks as thin

The thinnest lens in each material, with the cheapest and the best value (mm)
  Material       Blank  Center  Thinnest edge  Thickest edge  Weight  Price
  Polycarbonate  PC-A     1.80           2.04           2.65   4.4 g  45.00
  CR-39          CR-B     2.00           2.28           2.99   5.4 g  90.00
  CR-39          CR-A     2.00           2.28           3.00   5.4 g  20.00

Against CR-39 (CR-A), the cheapest of these (0.5 mm at the thickest point counts as visible)
  Polycarbonate  no visible difference  0.35 mm thinner  1.0 g lighter  +25.00
  CR-39 (CR-B)   no visible difference  0.01 mm thinner       as heavy  +70.00

The right lens in Polycarbonate, facing the wearer (nasal side on the right)
                 2.29                2.04
                 #ooooooo........................     2.19
             #####                              ......oo
           ###                                         oooo
           X                                              oo
          ##                                               oo
          #                                                 o
          #                                                 o
          #                                                 o
     2.58 #                           +                     o 2.28
          ##                                               oo
           #                                               o
           #                                               o
           #                                               o
            #                                             o
            ##                                           oo
             ###                                       ooo
               ###                                   ooo
                  ####ooooo                 ...oooooo   2.33
               2.47        oooo.............
                                     2.18
  + pupil   . o # thin to thick   X thickest: 2.65 mm at 161°, temporal

Where the thickest edge falls
  Polycarbonate  2.65 mm at 161°, temporal
  CR-39 (CR-B)   2.99 mm at 161°, temporal
  CR-39 (CR-A)   3.00 mm at 161°, temporal

Edge thickness all the way around the right lens (mm)
  Angle  Toward          Polycarbonate  CR-39 (CR-B)  CR-39 (CR-A)
     0°  nasal                    2.28          2.56          2.57
    15°                           2.33          2.61          2.62
    30°                           2.31          2.59          2.59
    45°  upper nasal              2.19          2.46          2.46
    60°                           2.10          2.35          2.35
    75°                           2.05          2.29          2.29
    90°  top                      2.04          2.28          2.28
   105°                           2.06          2.30          2.31
   120°                           2.13          2.39          2.39
   135°  upper temporal           2.29          2.57          2.58
   150°                           2.55          2.88          2.88
   165°                           2.64          2.98          2.99
   180°  temporal                 2.58          2.91          2.91
   195°                           2.59          2.92          2.92
   210°                           2.60          2.93          2.94
   225°  lower temporal           2.47          2.78          2.79
   240°                           2.30          2.58          2.58
   255°                           2.20          2.47          2.47
   270°  bottom                   2.18          2.44          2.44
   285°                           2.20          2.46          2.47
   300°                           2.26          2.54          2.54
   315°  lower nasal              2.33          2.62          2.63
   330°                           2.33          2.62          2.63
   345°                           2.29          2.57          2.58

Curves (diopters at index 1.530, and radii in mm)
  Material       Front  Back at 180°  Radius  Back at 90°  Radius
  Polycarbonate   4.00         -4.92  107.62        -4.92  107.62
  CR-39 (CR-B)    3.75         -4.83  109.69        -4.83  109.69
  CR-39 (CR-A)    4.00         -5.08  104.24        -5.08  104.24
