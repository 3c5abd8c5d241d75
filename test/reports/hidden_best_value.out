Prescription   -5.00 -1.00 x 20 (or -6.00 +1.00 x 110)
Outline        taken as the left lens's own, not mirrored
Blank needed   60.927 mm across, with the pupil at -3,2
Thinnest lens  1.67 high index, from blank HI-1: 5.33 mm at its thickest
Best value     1.67 high index, from blank HI-3: 5.52 mm for 110.00, the cheapest that looks as thin

The thinnest lens in each material, with the cheapest and the best value (mm)
  Material         Blank  Center  Thinnest edge  Thickest edge  Weight   Price
  1.67 high index  HI-1     1.40           2.27           5.33   5.4 g  150.00
  1.67 high index  HI-3     1.40           2.28           5.52   5.5 g  110.00
  Polycarbonate    PC-2     1.50           2.49           6.09   5.4 g   45.00
  CR-39            CR-2     2.00           3.17           7.48   7.4 g   35.00
  CR-39            CR-4     2.00           3.19           7.89   7.5 g   20.00

Against CR-39 (CR-4), the cheapest of these (0.5 mm at the thickest point counts as visible)
  1.67 high index (HI-1)  visibly thinner        2.56 mm thinner  2.1 g lighter  +130.00
  1.67 high index (HI-3)  visibly thinner        2.37 mm thinner  2.0 g lighter   +90.00
  Polycarbonate           visibly thinner        1.80 mm thinner  2.1 g lighter   +25.00
  CR-39 (CR-2)            no visible difference  0.41 mm thinner  0.1 g lighter   +15.00

The left lens in 1.67 high index (HI-1), facing the wearer (temporal side on the right)
             3.14              2.27             2.94
             ooooo...............................ooooooo##
           ooo                                           ###
          oo                                               ##
          o                                                 #
          o                                                 #
          o                                                 #
          o                                                 #
     3.29 o                     +                           # 4.49
          o                                                 #
          o                                                 #
          o                                                 #
          o                                                 #
          o                                                 #
          oo                                               #X
           oo                                             ##
             oo                                         ##
              ooooooo.....................oooooooo#######
          3.82                 2.85                 4.30
  + pupil   . o # thin to thick   X thickest: 5.33 mm at 337°, lower temporal

Where the thickest edge falls
  1.67 high index (HI-1)  5.33 mm at 337°, lower temporal
  1.67 high index (HI-3)  5.52 mm at 337°, lower temporal
  Polycarbonate           6.09 mm at 337°, lower temporal
  CR-39 (CR-2)            7.48 mm at 337°, lower temporal
  CR-39 (CR-4)            7.89 mm at 337°, lower temporal

Edge thickness all the way around the left lens (mm)
  Angle  Toward          1.67 high index (HI-1)  1.67 high index (HI-3)  Polycarbonate  CR-39 (CR-2)  CR-39 (CR-4)
     0°  temporal                          4.49                    4.61           5.08          6.26          6.51
    15°                                    4.64                    4.77           5.27          6.48          6.76
    30°                                    4.39                    4.51           4.97          6.12          6.36
    45°  upper temporal                    2.94                    2.97           3.27          4.10          4.16
    60°                                    2.47                    2.49           2.73          3.45          3.48
    75°                                    2.30                    2.31           2.53          3.22          3.24
    90°  top                               2.27                    2.28           2.50          3.18          3.20
   105°                                    2.35                    2.37           2.59          3.29          3.31
   120°                                    2.58                    2.60           2.86          3.60          3.64
   135°  upper nasal                       3.14                    3.18           3.50          4.37          4.44
   150°                                    3.75                    3.81           4.21          5.21          5.35
   165°                                    3.51                    3.57           3.93          4.88          5.00
   180°  nasal                             3.29                    3.33           3.67          4.57          4.66
   195°                                    3.38                    3.43           3.78          4.70          4.80
   210°                                    3.80                    3.87           4.27          5.28          5.43
   225°  lower nasal                       3.82                    3.89           4.29          5.31          5.46
   240°                                    3.18                    3.22           3.55          4.43          4.50
   255°                                    2.90                    2.93           3.22          4.03          4.09
   270°  bottom                            2.85                    2.88           3.16          3.97          4.02
   285°                                    2.98                    3.01           3.32          4.15          4.21
   300°                                    3.37                    3.42           3.77          4.69          4.78
   315°  lower temporal                    4.30                    4.40           4.86          6.00          6.21
   330°                                    5.20                    5.37           5.93          7.28          7.66
   345°                                    4.86                    5.00           5.52          6.79          7.11

Curves (diopters at index 1.530, and radii in mm)
  Material                Front  Back at 20°  Radius  Back at 110°  Radius
  1.67 high index (HI-1)   1.00        -4.99  106.30         -5.78   91.65
  1.67 high index (HI-3)   3.00        -6.99   75.77         -7.79   68.02
  Polycarbonate            2.00        -6.53   81.21         -7.43   71.32
  CR-39 (CR-2)             2.00        -7.33   72.34         -8.39   63.17
  CR-39 (CR-4)             4.00        -9.34   56.74        -10.41   50.93

Blanks that can't make this lens
  CR-39  CR-S  too small to cover the outline: 55 mm across
