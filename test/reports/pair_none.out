Right eye      -9.00 sphere
Left eye       +5.00 sphere

Materials that can't make this pair
  Trivex           no blank makes either lens
  CR-39            the base curves are too far apart
  Polycarbonate    no blank makes the left lens
  1.67 high index  no blank makes the right lens

RIGHT LENS
Prescription   -9.00 sphere
Blank needed   64.413 mm across, with the pupil at 40.5,27

Blanks that can't make this lens
  Trivex           TX-S  too small to cover the outline: 50 mm across
  1.67 high index  HI-6  too small to cover the outline: 60 mm across
  CR-39            CR-8  too small to cover the outline: 60 mm across

LEFT LENS
Prescription   +5.00 sphere
Blank needed   56.604 mm across, with the pupil at -36,27

Blanks that can't make this lens
  Trivex         TX-S  too small to cover the outline: 50 mm across
  CR-39          CR-2  too flat: its back would be convex
  Polycarbonate  PC-2  too flat: its back would be convex
