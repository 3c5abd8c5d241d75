Prescription   -6.00 -0.75 x 170 (or -6.75 +0.75 x 80)
Outline        taken as the left lens's own, not mirrored
Blank needed   60.902 mm across, with the pupil at 38.5,27
Mount needs    an edge of at least 1.75 mm
Thinnest lens  1.67 high index, from blank HI-2: 5.89 mm at its thickest
Best value     1.67 high index, from blank HI-2: 5.89 mm for 120.00, the cheapest that looks as thin

The thinnest lens in each material (mm)
  Material         Blank  Center  Thinnest edge  Thickest edge  Weight   Price
  1.67 high index  HI-2     1.40           2.69           5.89   6.2 g  120.00
  Polycarbonate    PC-2     1.50           2.97           6.65   6.0 g   45.00
  CR-39            CR-2     2.00           3.74           8.16   8.4 g   20.00

Against CR-39, the cheapest of these (0.5 mm at the thickest point counts as visible)
  1.67 high index  visibly thinner  2.27 mm thinner  2.2 g lighter  +100.00
  Polycarbonate    visibly thinner  1.51 mm thinner  2.4 g lighter   +25.00

The left lens in 1.67 high index, facing the wearer (temporal side on the right)
                  3.71              2.70
            X####oooooo.........................     3.54
            #                                   .....oooooo
           ##                                             o
           #                                              oo
           #                                               o
           #                                               o
          ##                                               oo
          #                                                 o
     5.26 ##                         +                      o 3.96
           #                                               oo
           ##                                            ..
            ##                                          ..
             #                                         ..
             ##                                       ..
              ##                                     ..
               #                                    o.
               ###                             ...ooo 3.70
                 #####oooooo            ........
              5.02         ooooooooooo..
                                    3.71
  + pupil   . o # thin to thick   X thickest: 5.89 mm at 150°, upper nasal

Where the thickest edge falls
  1.67 high index  5.89 mm at 150°, upper nasal
  Polycarbonate    6.65 mm at 150°, upper nasal
  CR-39            8.16 mm at 150°, upper nasal

Edge thickness all the way around the left lens (mm)
  Angle  Toward          1.67 high index  Polycarbonate  CR-39
     0°  temporal                   3.96           4.42   5.46
    15°                             4.00           4.47   5.53
    30°                             4.50           5.04   6.22
    45°  upper temporal             3.54           3.94   4.90
    60°                             2.96           3.27   4.10
    75°                             2.73           3.01   3.79
    90°  top                        2.70           2.98   3.74
   105°                             2.77           3.06   3.85
   120°                             3.03           3.35   4.19
   135°  upper nasal                3.71           4.13   5.12
   150°                             5.77           6.50   7.99
   165°                             5.25           5.90   7.26
   180°  nasal                      5.26           5.92   7.28
   195°                             4.94           5.55   6.83
   210°                             5.19           5.84   7.19
   225°  lower nasal                5.02           5.64   6.94
   240°                             4.25           4.75   5.87
   255°                             4.01           4.47   5.54
   270°  bottom                     3.71           4.13   5.12
   285°                             3.50           3.89   4.84
   300°                             3.58           3.99   4.95
   315°  lower temporal             3.70           4.12   5.11
   330°                             3.47           3.86   4.79
   345°                             3.58           3.98   4.94

Curves (diopters at index 1.530, and radii in mm)
  Material         Front  Back at 170°  Radius  Back at 80°  Radius
  1.67 high index   2.00         -6.79   78.10        -7.38   71.78
  Polycarbonate     2.00         -7.43   71.32        -8.11   65.36
  CR-39             2.00         -8.39   63.17        -9.19   57.68
