Prescription   -1.00 sphere
Blank needed   60.902 mm across, with the pupil at 38.5,27
Mount needs    an edge of at least 2.20 mm
Thinnest lens  1.67 high index, from blank HI-2: 2.73 mm at its thickest
Best value     CR-39, from blank CR-2: 2.95 mm for 20.00, the cheapest that looks as thin

The thinnest lens in each material (mm)
  Material         Blank  Center  Thinnest edge  Thickest edge  Weight   Price
  1.67 high index  HI-2     2.02           2.21           2.73   4.9 g  120.00
  Polycarbonate    PC-2     1.99           2.21           2.80   4.4 g   45.00
  CR-39            CR-2     2.00           2.25           2.95   4.9 g   20.00

Against CR-39, the cheapest of these (0.5 mm at the thickest point counts as visible)
  1.67 high index  no visible difference  0.22 mm thinner       as heavy  +100.00
  Polycarbonate    no visible difference  0.15 mm thinner  0.5 g lighter   +25.00

The right lens in 1.67 high index, facing the wearer (nasal side on the right)
                  2.38              2.21
            X####oooooo.........................     2.35
            #                                   .....oooooo
           ##                                             o
           #                                              oo
           #                                               o
           #                                               o
          ##                                               oo
          #                                                 o
     2.64 ##                         +                      o 2.44
           #                                               oo
           ##                                            .o
            ##                                          ..
             #                                         ..
             ##                                       ..
              ##                                     ..
               #                                    o.
               ###                             ...ooo 2.38
                 ###oooooooo            ........
              2.56         ooooooooo....
                                    2.36
  + pupil   . o # thin to thick   X thickest: 2.73 mm at 150°, upper temporal

Where the thickest edge falls
  1.67 high index  2.73 mm at 150°, upper temporal
  Polycarbonate    2.80 mm at 150°, upper temporal
  CR-39            2.95 mm at 150°, upper temporal

Edge thickness all the way around the right lens (mm)
  Angle  Toward          1.67 high index  Polycarbonate  CR-39
     0°  nasal                      2.44           2.46   2.56
    15°                             2.44           2.46   2.56
    30°                             2.50           2.53   2.64
    45°  upper nasal                2.35           2.36   2.43
    60°                             2.25           2.25   2.31
    75°                             2.22           2.21   2.26
    90°  top                        2.21           2.21   2.26
   105°                             2.23           2.22   2.27
   120°                             2.27           2.27   2.33
   135°  upper temporal             2.38           2.40   2.49
   150°                             2.71           2.78   2.92
   165°                             2.64           2.70   2.83
   180°  temporal                   2.64           2.70   2.83
   195°                             2.58           2.63   2.75
   210°                             2.60           2.65   2.78
   225°  lower temporal             2.56           2.60   2.72
   240°                             2.44           2.46   2.56
   255°                             2.40           2.42   2.51
   270°  bottom                     2.36           2.37   2.45
   285°                             2.33           2.34   2.42
   300°                             2.35           2.37   2.45
   315°  lower nasal                2.38           2.40   2.48
   330°                             2.36           2.37   2.45
   345°                             2.38           2.40   2.48

Curves (diopters at index 1.530, and radii in mm)
  Material         Front  Back at 180°  Radius  Back at 90°  Radius
  1.67 high index   2.00         -2.80  189.08        -2.80  189.08
  Polycarbonate     2.00         -2.91  182.13        -2.91  182.13
  CR-39             2.00         -3.07  172.68        -3.07  172.68
