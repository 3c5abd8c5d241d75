Prescription   0.00 sphere
Blank needed   60.927 mm across, with the pupil at 3,2
Thinnest lens  1.74 high index, from blank D: 1.10 mm at its thickest
Best value     CR-39, from blank A: 2.00 mm for 20.00, the cheapest; a visibly thinner lens costs 120.00

The thinnest lens in each material (mm)
  Material         Blank  Center  Thinnest edge  Thickest edge  Weight   Price
  1.74 high index  D        1.10           1.10           1.10   2.5 g  210.00
  1.67 high index  C        1.20           1.20           1.20   2.5 g  120.00
  Polycarbonate    B        1.51           1.51           1.51   2.8 g   45.00
  CR-39            A        2.00           2.00           2.00   4.1 g   20.00

Against CR-39, the cheapest of these (0.5 mm at the thickest point counts as visible)
  1.74 high index  visibly thinner        0.90 mm thinner  1.6 g lighter  +190.00
  1.67 high index  visibly thinner        0.80 mm thinner  1.6 g lighter  +100.00
  Polycarbonate    no visible difference  0.49 mm thinner  1.3 g lighter   +25.00

The right lens in 1.74 high index, facing the wearer (nasal side on the right)
                   1.10              1.10             1.10
             ooooooooooooooooooooooooooooooooooooooooooooo
           ooo                                           ooo
          oo                                               oo
          o                                                 o
          o                                                 o
          o                                                 o
          o                                                 o
     1.10 o                           +                     o 1.10
          o                                                 o
          o                                                 o
          o                                                 o
          o                                                 o
          o                                                 o
          oo                                               oo
           oo                                             oo
             oo                                         oo
              ooooooooooooooooooooooooooooooooooooooooooo
               1.10                  1.10                1.10
  + pupil   o edge: 1.10 mm all around

Where the thickest edge falls
  1.74 high index  1.10 mm all around
  1.67 high index  1.20 mm all around
  Polycarbonate    1.51 mm all around
  CR-39            2.00 mm all around

Edge thickness all the way around the right lens (mm)
  Angle  Toward          1.74 high index  1.67 high index  Polycarbonate  CR-39
     0°  nasal                      1.10             1.20           1.51   2.00
    15°                             1.10             1.20           1.51   2.00
    30°                             1.10             1.20           1.51   2.00
    45°  upper nasal                1.10             1.20           1.51   2.00
    60°                             1.10             1.20           1.51   2.00
    75°                             1.10             1.20           1.51   2.00
    90°  top                        1.10             1.20           1.51   2.00
   105°                             1.10             1.20           1.51   2.00
   120°                             1.10             1.20           1.51   2.00
   135°  upper temporal             1.10             1.20           1.51   2.00
   150°                             1.10             1.20           1.51   2.00
   165°                             1.10             1.20           1.51   2.00
   180°  temporal                   1.10             1.20           1.51   2.00
   195°                             1.10             1.20           1.51   2.00
   210°                             1.10             1.20           1.51   2.00
   225°  lower temporal             1.10             1.20           1.51   2.00
   240°                             1.10             1.20           1.51   2.00
   255°                             1.10             1.20           1.51   2.00
   270°  bottom                     1.10             1.20           1.51   2.00
   285°                             1.10             1.20           1.51   2.00
   300°                             1.10             1.20           1.51   2.00
   315°  lower nasal                1.10             1.20           1.51   2.00
   330°                             1.10             1.20           1.51   2.00
   345°                             1.10             1.20           1.51   2.00

Curves (diopters at index 1.530, and radii in mm)
  Material         Front  Back at 180°  Radius  Back at 90°  Radius
  1.74 high index   0.00          0.00    flat         0.00    flat
  1.67 high index   0.00          0.00    flat         0.00    flat
  Polycarbonate     0.00          0.00    flat         0.00    flat
  CR-39             0.00          0.00    flat         0.00    flat
