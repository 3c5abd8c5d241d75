Prescription   -2.50 -1.50 x 90 (or -4.00 +1.50 x 180)
Blank needed   59.397 mm across, with the pupil at 1,-1
Thinnest lens  Polycarbonate, from blank PC-2: 4.03 mm at its thickest
Best value     Polycarbonate, from blank PC-2: 4.03 mm for 25.00, the cheapest that looks as thin

The thinnest lens in each material (mm)
  Material            Blank  Center  Thinnest edge  Thickest edge  Weight  Price
  Polycarbonate       PC-2     1.50           1.60           4.03   3.3 g  25.00
  Gray polycarbonate  PG-2     1.50           1.60           4.03   3.3 g  80.00
  Crown glass         GL-4     2.20           2.32           5.20   9.7 g  60.00

Against Polycarbonate, the cheapest of these (0.5 mm at the thickest point counts as visible)
  Gray polycarbonate  no visible difference         as thick       as heavy  +55.00
  Crown glass         visibly thicker        1.17 mm thicker  6.4 g heavier  +35.00

The right lens in Polycarbonate, facing the wearer (nasal side on the right)
     4.03                       2.45
          X#######ooooooooooooooooooooooooooooooo##### 3.56
          #                                          #
          #                                          #
          #                                          #
          #               ....................oooooooo
          #               .
          #               .
          o               .
          o               .......................ooooo
          o                                          o
          o                                          o
     3.04 o                      +                   o 2.75
          o                                          o
          o                                          o
          o                                          o
          o                                          o
          #                                          o
          #                                          o
          #                                          o
          ###oooooooo.........................oooooooo
             2.60               1.92              2.60
  + pupil   . o # thin to thick   X thickest: 4.03 mm at 135°, upper temporal

Where the thickest edge falls
  Polycarbonate       4.03 mm at 135°, upper temporal
  Gray polycarbonate  4.03 mm at 135°, upper temporal
  Crown glass         5.20 mm at 135°, upper temporal

Edge thickness all the way around the right lens (mm)
  Angle  Toward          Polycarbonate  Gray polycarbonate  Crown glass
     0°  nasal                    2.75                2.75         3.64
    15°                           2.81                2.81         3.71
    30°                           2.11                2.11         2.90
    45°  upper nasal              3.56                3.56         4.61
    60°                           2.97                2.97         3.91
    75°                           2.56                2.56         3.43
    90°  top                      2.45                2.45         3.30
   105°                           2.56                2.56         3.43
   120°                           2.97                2.97         3.91
   135°  upper temporal           4.03                4.03         5.20
   150°                           3.36                3.36         4.37
   165°                           3.11                3.11         4.06
   180°  temporal                 3.04                3.04         3.98
   195°                           3.11                3.11         4.06
   210°                           3.36                3.36         4.37
   225°  lower temporal           2.60                2.60         3.47
   240°                           2.15                2.15         2.94
   255°                           1.97                1.97         2.74
   270°  bottom                   1.92                1.92         2.68
   285°                           1.97                1.97         2.74
   300°                           2.15                2.15         2.94
   315°  lower nasal              2.60                2.60         3.47
   330°                           3.02                3.02         3.96
   345°                           2.81                2.81         3.71

Curves (diopters at index 1.530, and radii in mm)
  Material            Front  Back at 90°  Radius  Back at 180°  Radius
  Polycarbonate        2.00        -4.27  124.26         -5.62   94.27
  Gray polycarbonate   2.00        -4.27  124.26         -5.62   94.27
  Crown glass          4.00        -6.56   80.84         -8.08   65.62
