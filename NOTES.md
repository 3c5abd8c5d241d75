# Notes

## Open questions
None.

## Rules that must always hold
1. My prescription is held exactly, in quarter diopters. It's never rounded to fit.
2. The plus-cylinder and minus-cylinder forms of a prescription give the same lens.
3. I'm never offered a blank that can't cover the outline once it's centered on the pupil.
4. No lens is thinner than its blank's minimums, at the center or anywhere on the edge. Nor has any
   lens that I'm offered, alone or in a pair, less edge anywhere than `--min-edge`.
5. No lens is thicker than it has to be: with 0.01 mm less at the center, it would break rule 4,
   or leave under 0.001 mm of edge to spare.
6. The lens has the power that I prescribed, in both meridians, at the thickness that's shown.
7. The lens that's called thinnest is the thinnest that the catalog can make, and so is the first
   that's shown for each material. That's among lenses cut at their least center.
8. No blank in the catalog costs less than the best value and looks as thin as the thinnest lens.
9. I'm never advised to pay more than the cheapest lens costs, unless the lens is visibly thinner
   than the cheapest.
10. The thinnest lens, the cheapest and the best value are always among the lenses shown.
11. No back is convex, and a lens is never thickened to make its back concave. The remedy is a
    steeper blank.
12. Both lenses of a pair are of one material, with base curves within `--match`.
13. Each lens of a pair is exactly what a run for that eye, outline, pupil and blank gives.
14. No allowed pair is thinner than the one that's called thinnest, or cheaper than the one that's
    called cheapest. Rules 7 to 10 hold with pairs in place of lenses.
15. Whenever a cheaper lens or pair looks as thin as the best value, the report names the cheapest
    one.
16. An option that I give twice never silently takes one of its values.
17. In the picture of one lens, no name or figure is cut off or covered.

## Other rules
- The thinnest lens is the one whose thickest point, at the center or on the edge, is least.
- A difference at the thickest point is visible if it's at least `--visible`, 0.5 mm by default.
- A lens's minimum edge is the greater of its blank's and `--min-edge`. The report and the picture
  give the figure that I entered, even where a blank needs more.
- A blank whose back would be convex at its least center is turned down as too flat, however
  slightly, and even if that leaves no lens.
- A back is judged at the center that `--min-edge` calls for, and a thicker lens has a steeper back.
  So the option can bring in a blank that was just too flat, or rule out one that only just reached.
- The toric back is a circle in each meridian, by the sine-squared rule.
- Every base curve in the catalog is acceptable. Off-axis optics aren't judged.
- A blank is always thick enough to grind the lens from.
- A blank's diameter is all usable, so one that just touches the outline covers it.
- The optical center is on the pupil. There's no prism, tilt, wrap, bevel or aspheric surface.
- Powers are back vertex powers, up to 40 D either way in each meridian. An axis of 0 is 180.
- Thickness is measured parallel to the optical axis.
- The center is solved in steps of 0.01 mm, and leaves the edge 0.001 mm to spare. So a flat plate
  whose two minimums are both 2.00 mm is 2.01 mm thick.
- The edge is measured at spots at most 0.1 mm apart, and the minimum is also checked every 0.001 mm
  where a very steep back comes close to it.
- A blank is turned down if its back would be too steep to reach some part of the edge. Where the
  back is very steep, that's checked every 0.001 mm.
- Of equally thin lenses, the cheaper is offered or ranked first, and then the first in the catalog.
- The cheapest lens is the cheapest that any blank in the catalog can make.
- The best value is the cheapest lens that looks as thin as the thinnest, if that's visibly thinner
  than the cheapest lens. Otherwise it's the cheapest lens.
- If any lens in the catalog is visibly thinner than the best value, its line gives the least price
  of one. That lens may not be among those shown.
- Of equally cheap lenses, the cheapest, the best value or the one that "costs less" is the thinnest,
  and then the first in the catalog.
- The tables and the picture show each material's thinnest lens, the cheapest and the best value,
  once each and thinnest first. Every lens but the cheapest gets a verdict against the cheapest.
- Materials are told apart by their exact names. If one is shown more than once, the first table's
  title says why, and its lenses are named with their blanks, as "CR-39 (CR-A)". The heading, the
  first table and the refusals give the blank anyway, and keep the plain name.
- Differences are taken between the figures as they're shown, to 0.01 mm and 0.1 g.
- Directions are from the pupil. If one meets the outline more than once, it shows the outer edge.
- If several places tie for the thickest edge, the first in the outline's order is marked. An edge
  that varies by less than 0.01 mm has no mark.
- In a picture, a long name is wrapped, and never cut short. Every panel grows to fit the longest.
- A figure that would cover another, a mark or its rim, or come within a few pixels of one, moves to
  the nearest clear place, with a line to its edge if that's far. In the picture of one lens, that
  line breaks off where it would cross another figure.
- The picture's cross section is drawn solid, even where it crosses a notch in the outline.
- An outline may run either way and may be concave, but can't cross or touch itself. Its coordinates
  are within 1,000 mm of its origin, and the pupil has to be strictly inside it.
- One bad row refuses the whole catalog. So does a repeated name, or a base curve whose sphere is no
  wider than its blank. Extra columns are ignored.
- If several options are given twice, the one whose second use comes first is named.
- `--svg` replaces its file, unless that's one of the inputs. With no lens, it leaves the file alone.

## Other rules for a pair
- The rules above on what's advised and shown apply with pairs in place of lenses.
- One `--min-edge` serves both eyes. Each lens is thickened only as far as its own edge needs.
- Any two blanks of one material may make a pair, or one blank twice, if their base curves differ by
  `--match` or less.
- A pair's thickness is the thickest point of either lens. Its price is the sum of the two prices,
  and its weight is the sum of the two weights as they're shown.
- If pairs tie in thickness (to 0.001 mm) and in price, the one whose thinner lens is thinner wins,
  then the one whose right blank is first in the catalog, and then whose left blank is.
- If a material is shown more than once, its pairs are named as "CR-39 (CR-A, CR-T)", right blank
  first, in each eye's tables too. Each eye has a row for every pair, even if its lens repeats.
- A material with no pair is listed, in the catalog's order, because no blank makes the right lens,
  the left lens or either, or because the base curves are too far apart.
- The limits of a measurement apply to each number as it's written, so a total `--pd` is at most 100.
  Its half may have three places.
- `--pupil` and `--eye` are refused with a pair, and a pair's options without `--left-sphere`, even
  if they give the default. If neither pupil is inside its outline, the right one is named.
- In the picture, all the rims share one scale of thickness. A figure that has no room at the bridge
  goes inside its lens.
