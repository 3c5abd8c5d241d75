# Spectacle Lens Thickness

`lens` is a command for an optometrist who wants to show a patient whether a costlier lens material
would make a visible difference. You give it a prescription, a frame's outline, the pupil's position
and a catalog of blanks, which are the round pieces that lenses are cut from. It finds the thinnest
lens in each material, with its curves, its weight and its edge thickness all the way around. It then
names the best value, and draws where the thickest edge falls. It can do the same for
[a pair of glasses](#a-pair-of-glasses).

Before you rely on it, read [its limits](#limits) and
[what's proved](#whats-proved-and-whats-only-tested).

## A first run
From the top of the project, build the command and run it on the sample frame and catalog. The first
build takes a few minutes, since it also runs the proofs and the tests.

    stet release -o out/lens
    out/lens --sphere -4.00 --cylinder -1.25 --axis 20 --pupil 3,2 \
      --frame examples/rectangle.csv --catalog examples/catalog.csv --svg out/lens.svg

The report begins:

    Prescription   -4.00 -1.25 x 20 (or -5.25 +1.25 x 110)
    Blank needed   60.754 mm across, with the pupil at 3,2
    Thinnest lens  1.74 high index, from blank UH-2: 4.24 mm at its thickest
    Best value     1.67 high index, from blank HI-2: 4.66 mm for 120.00, the cheapest that looks as thin

    The thinnest lens in each material (mm)
      Material         Blank  Center  Thinnest edge  Thickest edge  Weight   Price
      1.74 high index  UH-2     1.30           2.23           4.24   5.8 g  210.00
      1.67 high index  HI-2     1.40           2.43           4.66   5.8 g  120.00
      Polycarbonate    PC-2     1.50           2.67           5.22   5.7 g   45.00
      Trivex           TX-2     1.50           2.80           5.63   5.5 g   70.00
      CR-39            CR-2     2.00           3.38           6.42   8.0 g   20.00

It goes on to say whether each lens is visibly thinner than the cheapest, and to give its edges and
curves. Open out/lens.svg in a browser to see the picture.

`lens` exits with 0 if it succeeds, 1 if the catalog can't make the lens or the pair, 2 if there's a
mistake in the input, and 3 if it can't write its output. A closed pipe ends it quietly, with 141.

## What to enter
Lengths are in millimeters, to at most three places. Everything is seen facing the wearer: x is to
the right, y is upward, and angles turn counterclockwise from the right. An option that's given twice
is refused, even if its values agree.

| Option | Gives |
|-|-|
| `--sphere`, `--cylinder`, `--axis` | The prescription, in steps of 0.25 D and in either cylinder form. Leave out the last two for a sphere. |
| `--frame` | A CSV file with the columns `x` and `y`: points in order around the outline, which straight sides join. One lens needs that eye's own outline, and a pair needs the right lens's. |
| `--pupil X,Y` | The pupil, in the outline's coordinates. The sample frames are right lenses, centered on 0,0. |
| `--catalog` | A CSV file of blanks, with the columns below. The sample's figures are only illustrations. |
| `--eye` | `right` (the default) or `left`. It names the nasal and temporal sides, and mirrors nothing. A left lens's report says so under its prescription, even if there's no lens. |
| `--visible` | The least difference at the thickest point that counts as visible, 0.5 by default. |
| `--min-edge MM` | The edge that [a grooved or drilled mount](#a-grooved-or-drilled-mount) needs: 0.01 to 20, in steps of 0.01. |
| `--svg` | A file for a picture of each lens that's shown, from the front and in cross section. The file is replaced, unless it's one of the inputs. |

| Column | Holds |
|-|-|
| `name`, `material` | The blank's own name, and the material that it's compared under |
| `index`, `density` | The refractive index (1.3 to 2.2), and grams per cubic centimeter (0.5 to 8) |
| `diameter` | The usable diameter (10 to 200) |
| `base_curve` | The spherical front, in diopters at the customary index of 1.530 (0 to 25) |
| `min_center`, `min_edge` | The least thicknesses allowed (0.01 to 20, in hundredths) |
| `price` | In any one currency |

## Reading the advice
The thinnest lens is the one whose thickest point, at the center or on the edge, is least. One lens
is visibly thinner than another if that point is thinner by at least `--visible`. Otherwise the other
looks as thin. The tables and the picture show each material's thinnest lens, the cheapest lens that
any blank can make, and the best value.

The best value is the cheapest lens that looks as thin as the thinnest, so long as it's visibly
thinner than the cheapest of all. Otherwise it's the cheapest of all, as for +3.00 -1.00 x 40:

    Best value     CR-39, from blank CR-4: 3.64 mm for 20.00, the cheapest; a visibly thinner lens costs 120.00

If any lens costs less than the best value, and the best value isn't visibly thinner than it, the next
line names the cheapest such lens. The tables and the picture may not show it. For -3.00, the lines are:

    Best value     1.67 high index, from blank HI-2: 3.54 mm for 120.00, the cheapest that looks as thin
    Costs less     Polycarbonate, from blank PC-2: 3.94 mm for 45.00, the cheapest that looks as thin as the best value

## A pair of glasses
`--left-sphere` asks for a pair: a right and a left lens of one material, with like base curves.

    out/lens --sphere -4.00 --cylinder -1.25 --axis 20 \
      --left-sphere -3.25 --left-cylinder +0.75 --left-axis 75 \
      --bridge 18 --pd 32.5,31 --height 20.5,21 \
      --frame examples/rectangle.csv --catalog examples/catalog.csv --svg out/pair.svg

The report begins:

    Right eye      -4.00 -1.25 x 20 (or -5.25 +1.25 x 110)
    Left eye       -2.50 -0.75 x 165 (or -3.25 +0.75 x 75)
    Thinnest pair  1.74 high index, from blanks UH-2 and UH-2: 4.23 mm at its thickest
    Best value     1.67 high index, from blanks HI-2 and HI-2: 4.65 mm for 240.00, the cheapest that looks as thin

    The thinnest pair in each material (mm)
      Material         Right  Left  Thickest  Weight   Price
      1.74 high index  UH-2   UH-2      4.23  10.7 g  420.00
      1.67 high index  HI-2   HI-2      4.65  10.7 g  240.00
      Polycarbonate    PC-2   PC-2      5.21  10.5 g   90.00
      Trivex           TX-2   TX-2      5.62  10.1 g  140.00
      CR-39            CR-2   CR-2      6.41  14.8 g   40.00

Then come the verdicts, any materials that can't make the pair, and each eye's lenses in full. A
pair is as thick as its thicker lens, and its two blanks may differ. A cheaper pair that looks as thin
as the best value gets a "Costs less" line, as a lens does. `--svg` draws each pair as it looks facing
the wearer.

| Option | Gives |
|-|-|
| `--left-sphere`, `--left-cylinder`, `--left-axis` | The left eye's prescription. `--sphere`, `--cylinder` and `--axis` are the right eye's. |
| `--frame` | The right lens's outline, with any origin. The left has x negated, and its pupil is reported that way. Axes and angles aren't mirrored. |
| `--bridge MM` | The gap between the boxes around the two outlines. |
| `--pd R,L` | From the middle of the bridge to each pupil. One number is the total, and is halved. |
| `--height R,L` | Each pupil's height above the outline's lowest point. One number serves both. |
| `--match D` | The most that the two base curves may differ by: 0 to 25 in hundredths, and 1 by default. |

`--bridge`, `--pd` and `--height` are all needed, in place of `--pupil` and `--eye`. Each number is
above 0 and at most 100, to at most two places.

## A grooved or drilled mount
A half-rim or rimless frame needs about 2 mm of edge, or the lens chips. `--min-edge` has each lens
cut to leave that much all the way around. For a pair, the one figure serves both eyes.

    out/lens --sphere +3.00 --cylinder -1.00 --axis 40 --pupil 3,2 --min-edge 2 \
      --frame examples/rectangle.csv --catalog examples/catalog.csv

The report begins:

    Prescription   +3.00 -1.00 x 40 (or +2.00 +1.00 x 130)
    Blank needed   60.754 mm across, with the pupil at 3,2
    Mount needs    an edge of at least 2.00 mm
    Thinnest lens  1.74 high index, from blank UH-5: 3.79 mm at its thickest
    Best value     CR-39, from blank CR-4: 4.63 mm for 20.00, the cheapest; a visibly thinner lens costs 120.00

The picture gives the figure too. A blank's own minimums still apply, and a lens that has plenty of
edge anyway, such as a strong minus, stays as it is. Everything else follows from the lenses cut this
way, so the thinnest lens, the best value and the blanks that are turned down may change.

## Limits
**Some mistakes in the input get no warning.**
- An outline that's cut short is closed by a straight side, so a blank may be advised that's too small
  for the real frame. An outline in centimeters is read as millimeters.
- Nothing checks which eye's outline you gave.
- A comma always separates, so `--height 16,5` is two heights. Write 16.5 for one.
- A catalog has no comments, so a row that begins with `#` counts.
- Ditto marks can swallow a catalog's rows, since a lone `"` opens a cell that runs to the next one.

**The advice goes only by thickness and price.**
- Off-axis optics aren't judged. The thinnest lens usually has the flattest base curve, so list only
  curves that you would dispense.
- Every lens is cut at its least center. If its back would then be convex, its blank is turned down as
  too flat, and you need a steeper one.
- A pair's verdict goes by its thicker lens, so it can miss a visible gain in the other.

**The picture can mislead in two ways.**
- If there's no lens or pair, an earlier picture is left in place. It may be another patient's.
- In a pair's picture, a moved figure's pointer line may cross another figure.

**The toric back is taken to be a circle in each meridian,** by the sine-squared rule. A lab's true
torus can differ between the principal meridians, and it differs more at high powers. This is how far
the thickest edge moves for CR-39 in the sample rectangle:

| Prescription | Tire form | Barrel form |
|-|-|-|
| -8.00 -4.00 x 160 | 0.16 mm | 0.33 mm |
| -10.00 -6.00 x 160, whose thickest edge is 20.31 mm with the pupil at 3,2 | 0.9 mm | 3.2 mm |

The minimums hold well on a true torus. On the samples, a thinnest edge could fall about 0.001 mm
under its blank's minimum. On both sample frames, from -10 to +8 with cylinders to -6, no edge fell
under `--min-edge 2`. The worst was 0.0003 mm under `--min-edge 3`, and 0.011 mm under `--min-edge 5`.

NOTES.md has the model's other assumptions.

## What's proved, and what's only tested
The rules below are proved for every input on which the command finishes. They all share these gaps,
which are only tested:
- **Input and output.** The proofs begin once the options and files have been read, and end before
  anything is printed or drawn. They don't show that the command never panics or hangs.
- **The edge between spots.** The edge is computed at spots at most 0.1 mm apart. Every rule about
  thickness goes by those spots and the center.
- **The cylinder's direction.** Which curve the back has toward each spot isn't proved, and the
  thickness there depends on it.

| About | Proved | Only tested |
|-|-|-|
| The prescription | A power is held exactly in quarter diopters or refused, never rounded. The plus-cylinder and minus-cylinder forms give the same lens. | |
| The frame | The outline and the pupil are kept as given. The spots go all the way around, through every corner. | Refusing an outline that crosses itself, or a pupil that isn't inside it. |
| Covering | A blank is turned down as too small exactly when, centered on the pupil, it can't cover the outline. Such a blank is never offered. | |
| The curves | The front is the blank's. The two back curves give the prescribed powers at the lens's own center thickness, to a millionth of a diopter. That's for light near the optical center, in a lens whose center is at most 30 mm thick. | |
| Thickness | The thickness at a spot is the distance between the front and back curves there, rounded down to 0.001 mm. | Weights. |
| Minimums | Every lens offered has its blank's minimum center and edge, and any `--min-edge`. No thinner center, in steps of 0.01 mm, would keep them all with 0.001 mm of edge to spare. | |
| Other refusals | A blank that covers the outline makes the lens, unless at that least center its back is found to be convex or can't reach the edge. For one lens, just the blanks that are turned down are listed, each with its reason. | Finding that a back is convex, and each eye's list for a pair. |
| The lenses shown | They're each material's thinnest lens, the cheapest lens and the best value, and no others. Each comes once, thinnest first. Of equally thin lenses, the cheaper wins. | Which wins a tie in both thickness and price. |
| The cheapest | No blank in the catalog makes a cheaper lens, or a thinner one at that price. | |
| The best value | It's the cheapest lens that looks as thin as the thinnest, if that's visibly thinner than the cheapest of all. Otherwise it's the cheapest of all. If any lens is visibly thinner than the best value, the least price of one is found. | |
| What costs less | If any blank makes a lens that costs less than the best value and looks as thin, the cheapest such lens is found, and the thinnest at that price. Otherwise none is. The same holds of the allowed pairs. | That the report prints it, and which wins a tie in both thickness and price. |
| The verdicts | A lens is "visibly thinner" or "visibly thicker" than another exactly when their thickest points, to 0.01 mm, differ that way by at least `--visible`. | That the other is the cheapest lens. |
| A pair's frames | The left outline is the mirror image of the right. Each pupil is exactly where the bridge, its distance and its height put it. | That each eye is given its own prescription and frame. |
| A pair's lenses | Both are from the catalog and of one material, with base curves within `--match`. Each is exactly the lens that its blank makes for that eye alone. | |
| The pairs shown | No allowed pair is thinner than the one called thinnest, or than the first shown of its material, or cheaper than the one called cheapest. The best value is shown too. It and the verdicts follow the rules for a lens, going by each pair's thicker lens. | Which pair wins a tie in both thickness and price, and why a material has no pair. |

The tests cover:
- **The report.** Its thicknesses, angles, curves and weights are read back and compared with a
  textbook model, for generated prescriptions and mounts in lopsided frames. Its advice is worked out
  again from its own figures. Whole reports, on lenses and on pairs, are compared exactly. Each
  half of a pair's report is compared with a run for that eye.
- **The optics.** Rays are traced through the curves. Thicknesses and refusals are compared with the
  model, at 2,000 places on each side, and with cases worked by hand.
- **The drawings,** and reading the options and files. That a picture's text neither overlaps nor
  leaves its panel is tested with the widths of DejaVu Sans. So is that nothing covers a name or a
  figure of one lens. The viewer picks the font, and most are narrower.

The ranges of the inputs are checked as they're read.
