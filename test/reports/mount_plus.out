Prescription   +3.00 -1.00 x 40 (or +2.00 +1.00 x 130)
Blank needed   60.902 mm across, with the pupil at 38.5,27
Mount needs    an edge of at least 2.00 mm
Thinnest lens  1.67 high index, from blank HI-5: 3.88 mm at its thickest
Best value     CR-39, from blank CR-5: 4.52 mm for 20.00, the cheapest; a visibly thinner lens costs 120.00

The thinnest lens in each material (mm)
  Material         Blank  Center  Thinnest edge  Thickest edge  Weight   Price
  1.67 high index  HI-5     3.88           2.00           3.45   7.3 g  120.00
  Polycarbonate    PC-5     4.14           2.01           3.65   6.9 g   45.00
  CR-39            CR-5     4.52           2.00           3.94   8.1 g   20.00

Against CR-39, the cheapest of these (0.5 mm at the thickest point counts as visible)
  1.67 high index  visibly thinner        0.64 mm thinner  0.8 g lighter  +100.00
  Polycarbonate    no visible difference  0.38 mm thinner  1.2 g lighter   +25.00

The right lens in 1.67 high index, facing the wearer (nasal side on the right)
                  3.18              3.44
            .oooooo################X############     2.93
            .                                   ####oooooo.
           ..                                             o
           .                                              oo
           .                                               o
           .                                               o
          ..                                               oo
          .                                                 o
     2.30 ..                         +                      o 2.83
           .                                               #o
           ..                                            ##
            ..                                          ##
             .                                         ##
             ..                                       ##
              ..                                     ##
               .                                    ##
               ...                             ###### 3.18
                 .....oooooo            ########
              2.30         oooooooo#####
                                    3.09
  + pupil   . o # thin to thick   X thickest: 3.45 mm at 101°, top

Where the thickest edge falls
  1.67 high index  3.45 mm at 101°, top
  Polycarbonate    3.65 mm at 101°, top
  CR-39            3.94 mm at 101°, top

Edge thickness all the way around the right lens (mm)
  Angle  Toward          1.67 high index  Polycarbonate  CR-39
     0°  nasal                      2.83           2.95   3.11
    15°                             2.73           2.84   2.98
    30°                             2.49           2.55   2.65
    45°  upper nasal                2.93           3.06   3.25
    60°                             3.23           3.40   3.65
    75°                             3.37           3.56   3.84
    90°  top                        3.44           3.63   3.92
   105°                             3.45           3.65   3.94
   120°                             3.39           3.59   3.86
   135°  upper temporal             3.18           3.34   3.57
   150°                             2.44           2.51   2.59
   165°                             2.46           2.53   2.62
   180°  temporal                   2.30           2.34   2.40
   195°                             2.33           2.37   2.44
   210°                             2.18           2.21   2.24
   225°  lower temporal             2.30           2.34   2.40
   240°                             2.70           2.80   2.94
   255°                             2.90           3.02   3.20
   270°  bottom                     3.09           3.24   3.46
   285°                             3.22           3.39   3.63
   300°                             3.23           3.40   3.64
   315°  lower nasal                3.18           3.34   3.58
   330°                             3.20           3.36   3.60
   345°                             3.07           3.22   3.44

Curves (diopters at index 1.530, and radii in mm)
  Material         Front  Back at 40°  Radius  Back at 130°  Radius
  1.67 high index   5.00        -2.68  197.52         -3.48  152.29
  Polycarbonate     5.00        -2.36  224.59         -3.26  162.36
  CR-39             5.00        -1.88  282.05         -2.94  180.06

Blanks that can't make this lens
  CR-39  CR-2  too flat: its back would be convex
