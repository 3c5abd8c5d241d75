# Notes

## Open questions
SPEC.md is a short brief. These are the answers that the program takes for now.

- **What is "thinnest"?** The lens whose thickest point, at the center or on the edge, is least.
- **What is a "visible difference"?** Half a millimeter at the thickest point. That's a rule of
  thumb, so `--visible` changes it.
- **May the back be convex?** No. A biconvex lens would often be thinnest for a plus prescription,
  but it isn't what gets dispensed, so that blank is turned down as too flat.
- **Is every base curve in the catalog acceptable?** Yes. Off-axis optics aren't judged.
- **Is a blank always thick enough to grind the lens from?** Yes. The catalog doesn't give a blank's
  own thickness.
- **Is there an allowance for edging?** No. A blank's diameter is its usable diameter, and one that
  just touches the outline covers it.

## Rules that must always hold
1. My prescription is held exactly, in quarter diopters. It's never rounded to fit.
2. The plus-cylinder and minus-cylinder forms of a prescription give the same lens.
3. I'm never offered a blank that can't cover the outline once it's centered on the pupil.
4. No lens is thinner than its blank's minimums, at the center or anywhere on the edge.
5. No lens is thicker than it has to be: with 0.01 mm less at the center, it would break rule 4.
6. The lens has the power that I prescribed, in both meridians, at the thickness that's shown.
7. The lens that's called thinnest is the thinnest that the catalog can make, and so is the one
   that's shown for each material.
