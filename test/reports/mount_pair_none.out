Right eye      -1.00 sphere
Left eye       +6.00 sphere

Materials that can't make this pair
  CR-39          no blank makes the left lens
  Polycarbonate  no blank makes the left lens

RIGHT LENS
Prescription   -1.00 sphere
Blank needed   60.902 mm across, with the pupil at 38.5,27
Mount needs    an edge of at least 2.50 mm

LEFT LENS
Prescription   +6.00 sphere
Blank needed   60.902 mm across, with the pupil at -38.5,27
Mount needs    an edge of at least 2.50 mm

Blanks that can't make this lens
  CR-39          CR-2  too flat: its back would be convex
  Polycarbonate  PC-2  too flat: its back would be convex
