Prescription   -4.00 sphere
Blank needed   60.754 mm across, with the pupil at 3,2
Thinnest lens  1.67 high index, photochromic gray, anti-reflective, from blank HI-PG-70-200: 4.28 mm at its thickest
Best value     1.67 high index, photochromic gray, anti-reflective, from blank HI-PG-70-200: 4.28 mm for 180.00, the cheapest that looks as thin

The thinnest lens in each material, with the cheapest and the best value (mm)
  Material                                             Blank         Center  Thinnest edge  Thickest edge  Weight   Price
  1.67 high index, photochromic gray, anti-reflective  HI-PG-70-200    1.40           2.22           4.28   5.6 g  180.00
  1.67 high index, photochromic gray, anti-reflective  HI-PG-70-600    2.00           2.86           5.32   7.2 g  120.00

Against 1.67 high index, photochromic gray, anti-reflective (HI-PG-70-600), the cheapest of these (0.5 mm at the thickest point counts as visible)
  1.67 high index, photochromic gray, anti-reflective (HI-PG-70-200)  visibly thinner  1.04 mm thinner  1.6 g lighter  +60.00

The right lens in 1.67 high index, photochromic gray, anti-reflective (HI-PG-70-200), facing the wearer (nasal side on the right)
                 3.08                2.22
                 #ooooooo........................     2.74
             #####                              ......oo
           ###                                         oooo
           X                                              oo
          ##                                               oo
          #                                                 o
          #                                                 o
          #                                                 o
     4.05 #                           +                     o 3.05
          ##                                               oo
           #                                               o
           #                                               o
           #                                               o
            #                                             o
            ##                                           oo
             ###                                       ooo
               ###                                   ooo
                  ####ooooo                 ...oooooo   3.23
               3.68        oooo.............
                                     2.69
  + pupil   . o # thin to thick   X thickest: 4.28 mm at 161°, temporal

Where the thickest edge falls
  1.67 high index, photochromic gray, anti-reflective (HI-PG-70-200)  4.28 mm at 161°, temporal
  1.67 high index, photochromic gray, anti-reflective (HI-PG-70-600)  5.32 mm at 161°, temporal

Edge thickness all the way around the right lens (mm)
  Angle  Toward          1.67 high index, photochromic gray, anti-reflective (HI-PG-70-200)  1.67 high index, photochromic gray, anti-reflective (HI-PG-70-600)
     0°  nasal                                                                         3.05                                                                3.80
    15°                                                                                3.19                                                                3.97
    30°                                                                                3.13                                                                3.89
    45°  upper nasal                                                                   2.74                                                                3.44
    60°                                                                                2.42                                                                3.08
    75°                                                                                2.26                                                                2.90
    90°  top                                                                           2.22                                                                2.86
   105°                                                                                2.29                                                                2.94
   120°                                                                                2.53                                                                3.21
   135°  upper temporal                                                                3.08                                                                3.83
   150°                                                                                3.96                                                                4.90
   165°                                                                                4.26                                                                5.29
   180°  temporal                                                                      4.05                                                                5.02
   195°                                                                                4.08                                                                5.06
   210°                                                                                4.13                                                                5.12
   225°  lower temporal                                                                3.68                                                                4.56
   240°                                                                                3.10                                                                3.85
   255°                                                                                2.78                                                                3.48
   270°  bottom                                                                        2.69                                                                3.38
   285°                                                                                2.76                                                                3.47
   300°                                                                                2.98                                                                3.72
   315°  lower nasal                                                                   3.23                                                                4.01
   330°                                                                                3.23                                                                4.01
   345°                                                                                3.08                                                                3.83

Curves (diopters at index 1.530, and radii in mm)
  Material                                                            Front  Back at 180°  Radius  Back at 90°  Radius
  1.67 high index, photochromic gray, anti-reflective (HI-PG-70-200)   2.00         -5.19  102.08        -5.19  102.08
  1.67 high index, photochromic gray, anti-reflective (HI-PG-70-600)   6.00         -9.24   57.34        -9.24   57.34
