Prescription   -3.00 sphere
Blank needed   60.927 mm across, with the pupil at 3,2
Thinnest lens  CR-39, from blank CR-B: 4.70 mm at its thickest
Best value     CR-39, from blank CR-B: 4.70 mm for 32.50, the cheapest that looks as thin

The thinnest lens in each material, with the cheapest and the best value (mm)
  Material  Blank  Center  Thinnest edge  Thickest edge  Weight  Price
  CR-39     CR-B     1.80           2.40           4.70   5.5 g  32.50
  CR-39     CR-A     2.20           2.80           5.26   6.4 g  20.00

Against CR-39 (CR-A), the cheapest of these (0.3 mm at the thickest point counts as visible)
  CR-39 (CR-B)  visibly thinner  0.56 mm thinner  0.9 g lighter  +12.50

The right lens in CR-39 (CR-B), facing the wearer (nasal side on the right)
                   3.00              2.40             3.00
             ####oooooo...............................oooo
           ###                                           ooo
          ##                                               oo
          #                                                 o
          #                                                 o
          #                                                 o
          #                                                 o
     4.24 #                           +                     o 3.29
          #                                                 o
          #                                                 o
          #                                                 o
          #                                                 o
          #                                                 o
          X#                                               oo
           ##                                             oo
             ##                                         oo
              ######oooooooo.....................oooooooo
               3.80                  2.79                3.68
  + pupil   . o # thin to thick   X thickest: 4.70 mm at 203°, lower temporal

Where the thickest edge falls
  CR-39 (CR-B)  4.70 mm at 203°, lower temporal
  CR-39 (CR-A)  5.26 mm at 203°, lower temporal

Edge thickness all the way around the right lens (mm)
  Angle  Toward          CR-39 (CR-B)  CR-39 (CR-A)
     0°  nasal                   3.29          3.73
    15°                          3.40          3.85
    30°                          3.49          3.95
    45°  upper nasal             3.00          3.43
    60°                          2.60          3.01
    75°                          2.44          2.85
    90°  top                     2.40          2.80
   105°                          2.44          2.85
   120°                          2.60          3.01
   135°  upper temporal          3.00          3.43
   150°                          4.20          4.72
   165°                          4.42          4.95
   180°  temporal                4.24          4.75
   195°                          4.42          4.95
   210°                          4.54          5.08
   225°  lower temporal          3.80          4.28
   240°                          3.12          3.56
   255°                          2.86          3.29
   270°  bottom                  2.79          3.21
   285°                          2.86          3.29
   300°                          3.12          3.56
   315°  lower nasal             3.68          4.15
   330°                          3.72          4.20
   345°                          3.40          3.85

Curves (diopters at index 1.530, and radii in mm)
  Material      Front  Back at 180°  Radius  Back at 90°  Radius
  CR-39 (CR-B)   2.00         -5.20  101.98        -5.20  101.98
  CR-39 (CR-A)   4.00         -7.21   73.46        -7.21   73.46
