# Spectacle Lens Thickness

`lens` finds the thinnest lens for a prescription and a frame, and shows whether costlier material
makes a visible difference. For each material it gives the back curves, the least center thickness,
the weight and the edge thickness all the way around, and it draws where the thickest edge falls.
It shows each material's thinnest lens, and also the catalog's cheapest lens and its best value.
It also advises on [a whole pair](#a-pair-of-glasses).

    stet release -o out/lens
    out/lens --sphere -4.00 --cylinder -1.25 --axis 20 --pupil 3,2 \
      --frame examples/rectangle.csv --catalog examples/catalog.csv --svg out/lens.svg

The report begins:

    Prescription   -4.00 -1.25 x 20 (or -5.25 +1.25 x 110)
    Blank needed   60.754 mm across, with the pupil at 3,2
    Thinnest lens  1.74 high index, from blank UH-2: 4.24 mm at its thickest
    Best value     1.67 high index, from blank HI-2: 4.66 mm for 120.00, the cheapest that looks as thin

    The thinnest lens in each material (mm)
      Material         Blank  Center  Thinnest edge  Thickest edge  Weight   Price
      1.74 high index  UH-2     1.30           2.23           4.24   5.8 g  210.00
      1.67 high index  HI-2     1.40           2.43           4.66   5.8 g  120.00
      Polycarbonate    PC-2     1.50           2.67           5.22   5.7 g   45.00
      Trivex           TX-2     1.50           2.80           5.63   5.5 g   70.00
      CR-39            CR-2     2.00           3.38           6.42   8.0 g   20.00

The best value is the cheapest lens that looks as thin as the thinnest, so long as it's visibly
thinner than the cheapest of all. Otherwise it's the cheapest of all, as for +3.00 -1.00 x 40:

    Best value     CR-39, from blank CR-4: 3.64 mm for 20.00, the cheapest; a visibly thinner lens costs 120.00

`lens` exits with 0, or with 1 if no blank can make the lens or there's no pair, 2 for a mistake in
the input, and 3 if it can't write its output. A closed pipe ends it quietly, with 141.

## What to enter
Lengths are in millimeters, to at most three places. Everything is seen facing the wearer: x is to
the right, y is upward, and angles turn counterclockwise from the right.

| Option | Gives |
|-|-|
| `--sphere`, `--cylinder`, `--axis` | The prescription, in steps of 0.25 D and in either cylinder form. Leave out the last two for a sphere. |
| `--frame` | A CSV file with the columns `x` and `y`: points in order around the outline, which straight sides join. |
| `--pupil X,Y` | The pupil, in the outline's coordinates. The sample frames are right lenses, centered on 0,0. |
| `--catalog` | A CSV file of blanks, with the columns below. The sample's figures are only illustrations. |
| `--eye` | `right` (the default) or `left`. It names the nasal and temporal sides, and mirrors nothing. |
| `--visible` | The least difference in thickness that counts as visible, 0.5 by default. |
| `--min-edge MM` | The edge that [a grooved or drilled mount](#a-grooved-or-drilled-mount) needs: 0.01 to 20, in steps of 0.01. |
| `--svg` | A file for a picture of each lens that's shown, from the front and in cross section. |

| Column | Holds |
|-|-|
| `name`, `material` | The blank's own name, and the material that it's compared under |
| `index`, `density` | The refractive index (1.3 to 2.2), and grams per cubic centimeter (0.5 to 8) |
| `diameter` | The usable diameter (10 to 200) |
| `base_curve` | The spherical front, in diopters at the customary index of 1.530 (0 to 25) |
| `min_center`, `min_edge` | The least thicknesses allowed (0.01 to 20, in hundredths) |
| `price` | In any one currency |

The thinnest lens usually has the flattest base curve, so list only curves that you would dispense.
"The thinnest that the catalog can make" is among lenses cut at their least center. No back is
convex, and a lens is never thickened to make its back concave. If a blank is too flat, the remedy
is a steeper one.

The toric back is taken to be a circle in each meridian. A lab's true torus can differ between the
principal meridians. In the sample rectangle, the thickest edge of -8.00 -4.00 x 160 in CR-39 moves
by 0.16 mm for the tire form and 0.33 mm for the barrel form. On the samples, a thinnest edge could
fall about 0.001 mm under its blank's minimum. That wasn't measured with `--min-edge`.
NOTES.md has the model's other assumptions.

## A pair of glasses
`--left-sphere` asks for a pair: a right and a left lens of one material, with like base curves.

    out/lens --sphere -4.00 --cylinder -1.25 --axis 20 \
      --left-sphere -3.25 --left-cylinder +0.75 --left-axis 75 \
      --bridge 18 --pd 32.5,31 --height 20.5,21 \
      --frame examples/rectangle.csv --catalog examples/catalog.csv --svg out/pair.svg

The report begins:

    Right eye      -4.00 -1.25 x 20 (or -5.25 +1.25 x 110)
    Left eye       -2.50 -0.75 x 165 (or -3.25 +0.75 x 75)
    Thinnest pair  1.74 high index, from blanks UH-2 and UH-2: 4.23 mm at its thickest
    Best value     1.67 high index, from blanks HI-2 and HI-2: 4.65 mm for 240.00, the cheapest that looks as thin

    The thinnest pair in each material (mm)
      Material         Right  Left  Thickest  Weight   Price
      1.74 high index  UH-2   UH-2      4.23  10.7 g  420.00
      1.67 high index  HI-2   HI-2      4.65  10.7 g  240.00
      Polycarbonate    PC-2   PC-2      5.21  10.5 g   90.00
      Trivex           TX-2   TX-2      5.62  10.1 g  140.00
      CR-39            CR-2   CR-2      6.41  14.8 g   40.00

Then come the verdicts, any materials that can't make the pair, and each eye's lenses in full. A
pair is as thick as its thicker lens, and its two blanks may differ. `--svg` draws each pair as it
looks facing the wearer.

| Option | Gives |
|-|-|
| `--left-sphere`, `--left-cylinder`, `--left-axis` | The left eye's prescription. `--sphere`, `--cylinder` and `--axis` are the right eye's. |
| `--frame` | The right lens's outline, with any origin. The left has x negated, and its pupil is reported that way. Axes and angles aren't mirrored. |
| `--bridge MM` | The gap between the boxes around the two outlines. |
| `--pd R,L` | From the middle of the bridge to each pupil. One number is the total, and is halved. |
| `--height R,L` | Each pupil's height above the outline's lowest point. One number serves both. |
| `--match D` | The most that the two base curves may differ by: 0 to 25 in hundredths, and 1 by default. |

`--bridge`, `--pd` and `--height` are all needed, in place of `--pupil` and `--eye`. Each number is
above 0 and at most 100, to at most two places.

## A grooved or drilled mount
A half-rim or rimless frame needs about 2 mm of edge, or the lens chips. `--min-edge` has each lens
cut to leave that much all the way around. For a pair, the one figure serves both eyes.

    out/lens --sphere +3.00 --cylinder -1.00 --axis 40 --pupil 3,2 --min-edge 2 \
      --frame examples/rectangle.csv --catalog examples/catalog.csv

The report begins:

    Prescription   +3.00 -1.00 x 40 (or +2.00 +1.00 x 130)
    Blank needed   60.754 mm across, with the pupil at 3,2
    Mount needs    an edge of at least 2.00 mm
    Thinnest lens  1.74 high index, from blank UH-5: 3.79 mm at its thickest
    Best value     CR-39, from blank CR-4: 4.63 mm for 20.00, the cheapest; a visibly thinner lens costs 120.00

The picture gives the figure too. A blank's own minimums still apply, and a lens that has plenty of
edge anyway, such as a strong minus, stays as it is. Everything else follows from the lenses cut this
way, so the thinnest lens, the best value and the blanks that are turned down may change.

## What's proved, and what's only tested
Proved, for every input on which the command finishes. That it never panics or hangs is only tested.

| About | Proved | Where the proof stops |
|-|-|-|
| The prescription | A power is held exactly in quarter diopters or refused, never rounded. The two cylinder forms become the same prescription, with the written power in each meridian, and that's all that the solver is given. | It starts once a power has been read as a decimal. |
| The frame | It keeps the outline's points, in order, and the pupil. Every side has spots, which begin at its corner and divide it into equal steps of at most 0.1 mm, to within a nanometer. There are no other spots. | Whether the outline crosses itself, and whether the pupil is inside, are only tested. |
| Covering | A blank is turned down as too small exactly when, centered on the pupil, it misses a corner of the outline, and such a blank is never offered. One that covers the corners covers the sides too. | |
| The curves | The front is the blank's, and each principal back curve gives its prescribed power at the lens's own center thickness, to a millionth of a diopter. | It's for rays near the axis, and centers up to 30 mm. |
| Minimums | A lens has at least its blank's minimum center, and its computed edge has at least the blank's minimum and any `--min-edge` at every spot. No thinner center, in steps of 0.01 mm, would keep them all with 0.001 mm of edge to spare. The lenses offered, alone or for either eye of a pair, are cut for exactly the `--min-edge` that was entered, or for none if none was. | The true edge between the spots is only tested. It starts once `--min-edge` has been read as a decimal. |
| Computed thickness | Each surface's sag at a spot lies on its circle, and a thickness is what the two sags add to the center, rounded down to 0.001 mm. | It's for up to 100 mm from the pupil, on curves whose radius is at least 1 mm. Which curve the back has at a spot, given the cylinder's axis, is only tested. |
| Other refusals | A blank that covers the outline is turned down only if, at that least center, its back is found to be convex or a surface can't reach a spot or a place between two. Otherwise it makes the lens. Each blank that's turned down is listed with its reason, and no other is. | The test for a convex back is taken as written, and is only tested. So is that an offered lens's back reaches between the spots. A thicker center isn't tried (see NOTES.md). |
| The lenses shown | They're each material's thinnest lens, the cheapest lens and the best value, and no others. Each comes once, in order of computed thickness and then of price. No blank makes a thinner lens than the first of its material, or an equally thin one for less. | That a full tie goes to the first in the catalog is only tested. |
| The advice | "The cheapest of these" is the cheapest lens that any blank can make, and the thinnest at that price. "Best value" is the cheapest blank in the whole catalog whose lens isn't visibly thicker than the thinnest, if that's visibly thinner than the cheapest lens, and otherwise it's the cheapest lens. So paying more always shows, and no cheaper blank looks as thin as the thinnest. If any lens is visibly thinner than the best value, the least price of one is found. A verdict is "visibly thinner" or "visibly thicker" exactly when the two thicknesses, rounded as they're shown, differ that way by at least `--visible`. | That the verdicts are given against the cheapest lens is only tested, and so is a full tie. |
| A pair's frames | The left outline is the right one's points in order, with x negated. Each pupil is exactly where the bridge, its distance and its height put it. | Which pupils are refused is only tested, and so is that each eye is given its own options. |
| A pair's lenses | They're from blanks of one material in the catalog, with base curves within `--match`. Each is exactly the lens that its blank makes for that eye alone, so what's proved of a lens holds for it. | |
| The pairs shown | No allowed pair is thinner than the one called thinnest, or than the first of its material, or cheaper than the one called cheapest. The best value is shown too. It and the verdicts follow the rules for a lens. Not every combination is listed, but each allowed pair has one in the running that's of its material, exactly as thick, and costs no more. | Which pair wins a tie in thickness and price is only tested, against a list of every combination. Its weight, why a material has no pair, and that the verdicts are against the cheapest pair are only tested too. |

No proof reaches the printed text or the picture. These are only tested:
- **The report.** Its thicknesses, angles, curves and weights are read back and compared with a
  textbook model, for generated prescriptions and mounts in lopsided frames. Its advice is worked out
  again from its own figures. Twenty whole reports are compared exactly, seven of them on pairs. Each
  half of a pair's report is compared with a run for that eye.
- **The optics.** Rays are traced through the curves. Thicknesses and refusals are compared with the
  model, at 2,000 places on each side, and with cases worked by hand.
- **The drawings,** and reading the options and files. That a pair's text neither overlaps nor leaves
  its panel is tested with the widths of DejaVu Sans. The viewer picks the font, and most are narrower.

The ranges of the inputs are checked as they're read.
