Prescription   +6.00 sphere
Blank needed   60.902 mm across, with the pupil at 38.5,27
Mount needs    an edge of at least 1.80 mm

Blanks that can't make this lens
  CR-39            CR-2  too flat: its back would be convex
  Polycarbonate    PC-2  too flat: its back would be convex
  1.67 high index  HI-2  too flat: its back would be convex
