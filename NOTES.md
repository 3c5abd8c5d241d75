# Notes

## Open questions
None.

## Rules that must always hold
1. My prescription is held exactly, in quarter diopters. It's never rounded to fit.
2. The plus-cylinder and minus-cylinder forms of a prescription give the same lens.
3. I'm never offered a blank that can't cover the outline once it's centered on the pupil.
4. No lens is thinner than its blank's minimums, at the center or anywhere on the edge. Nor has any
   lens that I'm offered, alone or in a pair, less edge anywhere than `--min-edge`.
5. No lens is thicker than it has to be: with 0.01 mm less at the center, it would break rule 4,
   or leave under 0.001 mm of edge to spare.
6. The lens has the power that I prescribed, in both meridians, at the thickness that's shown.
7. The lens that's called thinnest is the thinnest that the catalog can make, and so is the first
   that's shown for each material. That's among lenses cut at their least center.
8. No blank in the catalog costs less than the best value and looks as thin as the thinnest lens.
9. I'm never advised to pay more than the cheapest lens costs, unless the lens is visibly thinner
   than the cheapest.
10. The thinnest lens, the cheapest and the best value are always among the lenses shown.
11. No back is convex, and a lens is never thickened to make its back concave. A blank whose back
    would be convex at its least center is turned down as too flat, however slightly, and even if
    that leaves no lens.
12. Both lenses of a pair are of one material, with base curves within `--match`.
13. Each lens of a pair is exactly what a run for that eye, outline, pupil and blank gives.
14. Every rule on what's advised and shown holds with the allowed pairs in place of lenses. So none
    is thinner than the pair that's called thinnest, or cheaper than the one that's called cheapest.
15. Whenever a cheaper lens looks as thin as the best value, the report names the cheapest one.
16. An option that I give twice never silently takes one of its values.
17. In the picture of one lens, no name or figure is cut off or covered.

## Other rules

### The input
- Powers are back vertex powers, up to 40 D either way in each meridian. An axis of 0 is 180.
- An outline may run either way and may be concave, but can't cross or touch itself. Its coordinates
  are within 1,000 mm of its origin, and the pupil has to be strictly inside it.
- One bad row refuses the whole catalog. So does a repeated name, or a base curve whose sphere is no
  wider than its blank. Extra columns are ignored.
- If several options are given twice, the one whose second use comes first is named.
- The limits of a pair's measurement apply to each number as it's written, so a total `--pd` is at
  most 100. Its half may have three places.
- `--pupil` and `--eye` are refused with a pair, and a pair's options without `--left-sphere`, even
  if they give the default. If neither pupil is inside its outline, the right one is named.

### The lens
- The optical center is on the pupil. There's no prism, tilt, wrap, bevel or aspheric surface.
- Thickness is measured parallel to the optical axis.
- A blank is always thick enough to grind the lens from, and one that just touches the outline
  covers it.
- Even a flat plate has 0.001 mm of edge to spare, so with both minimums at 2.00 mm it's 2.01 mm thick.
- Where a back is very steep, the edge is also checked every 0.001 mm: for its minimum, if it comes
  close to that, and for whether the back reaches it.
- A back is judged at the center that `--min-edge` calls for, and a thicker lens has a steeper back.
  So the option can bring in a blank that was just too flat, or rule out one that only just reached.

### The advice
- Any two blanks that meet rule 12 may make a pair, or one blank twice. A pair's price is the sum of
  the two prices, and its weight is the sum of the two weights as they're shown.
- Differences are taken between the figures as they're shown, to 0.01 mm and 0.1 g.
- A tie in thickness (to 0.001 mm) goes to the cheaper, and a tie in price to the thinner. A tie in
  both goes to the pair whose thinner lens is thinner, and then to the blank that's first in the
  catalog, taking a pair's right blank before its left.
- If any lens in the catalog is visibly thinner than the best value, its line gives the least price
  of one. That lens may not be among those shown.

### The report and the picture
- Both give the `--min-edge` that I entered, even where a blank needs more.
- Materials are told apart by their exact names. If one is shown more than once, the first table's
  title says why, and its lenses are named with their blanks, as "CR-39 (CR-A)". Its pairs are named
  as "CR-39 (CR-A, CR-T)", right blank first, in each eye's tables too. The heading, the first table
  and the refusals give the blank anyway, and keep the plain name.
- Each eye has a row for every pair, even if its lens repeats.
- A material with no pair is listed, in the catalog's order, because no blank makes the right lens,
  the left lens or either, or because the base curves are too far apart.
- Directions are from the pupil. If one meets the outline more than once, it shows the outer edge.
- If several places tie for the thickest edge, the first in the outline's order is marked. An edge
  that varies by less than 0.01 mm has no mark.
- In a picture, a long name is wrapped, and never cut short. Every panel grows to fit the longest.
- A figure that would cover another, a mark or its rim, or come within a few pixels of one, moves to
  the nearest clear place, with a line to its edge if that's far. In the picture of one lens, that
  line breaks off where it would cross another figure. In a pair's, a figure that has no room at the
  bridge goes inside its lens.
- All of a picture's rims share one scale of thickness.
- A cross section is drawn solid, even where it crosses a notch in the outline.
