Right eye      +0.75 -0.50 x 90 (or +0.25 +0.50 x 180)
Left eye       -3.00 sphere
Thinnest pair  1.67 high index, from blanks HI-2 and HI-2: 3.59 mm at its thickest
Best value     Polycarbonate, from blanks PC-2 and PC-2: 3.95 mm for 90.00, the cheapest that looks as thin

The thinnest pair in each material (mm)
  Material         Right  Left  Thickest  Weight   Price
  1.67 high index  HI-2   HI-2      3.59   9.4 g  240.00
  Polycarbonate    PC-2   PC-2      3.95   8.7 g   90.00
  CR-39            CR-2   CR-2      4.90  11.0 g   40.00

Against CR-39, the cheapest of these (0.5 mm at the thickest point counts as visible)
  1.67 high index  visibly thinner  1.31 mm thinner  1.6 g lighter  +200.00
  Polycarbonate    visibly thinner  0.95 mm thinner  2.3 g lighter   +50.00

RIGHT LENS
Prescription   +0.75 -0.50 x 90 (or +0.25 +0.50 x 180)
Blank needed   60.902 mm across, with the pupil at 38.5,27
Mount needs    an edge of at least 2.00 mm

The right lens of each pair (mm)
  Material         Blank  Center  Thinnest edge  Thickest edge  Weight   Price
  1.67 high index  HI-2     2.28           2.01           2.18   4.8 g  120.00
  Polycarbonate    PC-2     2.32           2.01           2.21   4.3 g   45.00
  CR-39            CR-2     2.37           2.00           2.24   4.8 g   20.00

The right lens in 1.67 high index, facing the wearer (nasal side on the right)
                  2.10              2.14
            .....ooooooooooo####################     2.12
            .                                   ####ooooooo
           oo                                             #
           o                                              ##
           o                                               #
           #                                               #
          ##                                               ##
          #                                                 #
     2.13 ##                         +                      # 2.18
           #                                               ##
           ##                                            #X
            #o                                          ##
             o                                         ##
             oo                                       ##
              o.                                     ##
               .                                    oo
               ...                             oooooo 2.10
                 ...........            ...ooooo
              2.02         .............
                                    2.03
  + pupil   . o # thin to thick   X thickest: 2.18 mm at 348°, nasal

Where the thickest edge falls
  1.67 high index  2.18 mm at 348°, nasal
  Polycarbonate    2.21 mm at 347°, nasal
  CR-39            2.24 mm at 347°, nasal

Edge thickness all the way around the right lens (mm)
  Angle  Toward          1.67 high index  Polycarbonate  CR-39
     0°  nasal                      2.18           2.21   2.24
    15°                             2.17           2.19   2.22
    30°                             2.11           2.12   2.14
    45°  upper nasal                2.12           2.14   2.16
    60°                             2.14           2.16   2.18
    75°                             2.14           2.16   2.19
    90°  top                        2.14           2.16   2.18
   105°                             2.14           2.16   2.18
   120°                             2.13           2.15   2.17
   135°  upper temporal             2.10           2.12   2.13
   150°                             2.03           2.03   2.03
   165°                             2.11           2.13   2.14
   180°  temporal                   2.13           2.15   2.17
   195°                             2.13           2.15   2.16
   210°                             2.07           2.08   2.09
   225°  lower temporal             2.02           2.02   2.02
   240°                             2.02           2.03   2.03
   255°                             2.01           2.02   2.01
   270°  bottom                     2.03           2.04   2.04
   285°                             2.06           2.07   2.08
   300°                             2.08           2.09   2.10
   315°  lower nasal                2.10           2.12   2.13
   330°                             2.16           2.18   2.21
   345°                             2.18           2.21   2.24

Curves (diopters at index 1.530, and radii in mm)
  Material         Front  Back at 90°  Radius  Back at 180°  Radius
  1.67 high index   2.00        -1.41  376.11         -1.81  293.20
  Polycarbonate     2.00        -1.33  399.05         -1.78  297.69
  CR-39             2.00        -1.21  438.82         -1.74  304.62

LEFT LENS
Prescription   -3.00 sphere
Blank needed   60.902 mm across, with the pupil at -38.5,27
Mount needs    an edge of at least 2.00 mm

The left lens of each pair (mm)
  Material         Blank  Center  Thinnest edge  Thickest edge  Weight   Price
  1.67 high index  HI-2     1.44           2.01           3.59   4.6 g  120.00
  Polycarbonate    PC-2     1.50           2.15           3.95   4.4 g   45.00
  CR-39            CR-2     2.00           2.76           4.90   6.2 g   20.00

The left lens in 1.67 high index, facing the wearer (temporal side on the right)
                                2.01             2.53
              2.42     .........................oooooo####X
            oooooo.....                                   #
            o                                             ##
           oo                                              #
           o                                               #
           o                                               #
          oo                                               ##
          o                                                 #
     2.69 o                      +                         ## 3.32
          oo                                               #
            o.                                            ##
             ..                                          ##
              ..                                         #
               ..                                       ##
                ..                                     ##
                 .o                                    #
             2.53 ooo...                             ###
                       ........            oooooooo###
                               ....ooooooooo         3.07
                                2.45
  + pupil   . o # thin to thick   X thickest: 3.59 mm at 30°, upper temporal

Where the thickest edge falls
  1.67 high index  3.59 mm at 30°, upper temporal
  Polycarbonate    3.95 mm at 30°, upper temporal
  CR-39            4.90 mm at 30°, upper temporal

Edge thickness all the way around the left lens (mm)
  Angle  Toward          1.67 high index  Polycarbonate  CR-39
     0°  temporal                   3.32           3.64   4.53
    15°                             3.32           3.64   4.52
    30°                             3.53           3.88   4.82
    45°  upper temporal             2.53           2.74   3.46
    60°                             2.19           2.35   3.00
    75°                             2.06           2.20   2.82
    90°  top                        2.01           2.15   2.77
   105°                             2.03           2.17   2.79
   120°                             2.13           2.29   2.93
   135°  upper nasal                2.42           2.61   3.31
   150°                             2.88           3.14   3.94
   165°                             2.69           2.92   3.68
   180°  nasal                      2.69           2.92   3.68
   195°                             2.51           2.72   3.44
   210°                             2.45           2.64   3.35
   225°  lower nasal                2.53           2.73   3.46
   240°                             2.44           2.64   3.34
   255°                             2.38           2.57   3.26
   270°  bottom                     2.45           2.65   3.36
   285°                             2.58           2.79   3.53
   300°                             2.70           2.93   3.69
   315°  lower temporal             3.07           3.35   4.19
   330°                             3.20           3.50   4.36
   345°                             3.13           3.43   4.28

Curves (diopters at index 1.530, and radii in mm)
  Material         Front  Back at 180°  Radius  Back at 90°  Radius
  1.67 high index   2.00         -4.40  120.58        -4.40  120.58
  Polycarbonate     2.00         -4.72  112.35        -4.72  112.35
  CR-39             2.00         -5.20  101.97        -5.20  101.97
