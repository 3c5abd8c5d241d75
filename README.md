# Spectacle Lens Thickness

`lens` finds the thinnest lens for a prescription and a frame, and shows whether costlier material
makes a visible difference. For each material it gives the back curves, the least center thickness,
the weight and the edge thickness all the way around, and it draws where the thickest edge falls.

    stet release -o out/lens
    out/lens --sphere -4.00 --cylinder -1.25 --axis 20 --pupil 3,2 \
      --frame examples/rectangle.csv --catalog examples/catalog.csv --svg out/lens.svg

The report begins:

    Prescription   -4.00 -1.25 x 20 (or -5.25 +1.25 x 110)
    Blank needed   60.754 mm across, with the pupil at 3,2
    Thinnest lens  1.74 high index, from blank UH-2: 4.24 mm at its thickest
    Best value     1.67 high index: the cheapest that looks as thin as that

    The thinnest lens in each material (mm)
      Material         Blank  Center  Thinnest edge  Thickest edge  Weight   Price
      1.74 high index  UH-2     1.30           2.23           4.24   5.8 g  210.00
      1.67 high index  HI-2     1.40           2.43           4.66   5.8 g  120.00
      Polycarbonate    PC-2     1.50           2.67           5.22   5.7 g   45.00
      Trivex           TX-2     1.50           2.80           5.63   5.5 g   70.00
      CR-39            CR-2     2.00           3.38           6.42   8.0 g   20.00

It exits with 0, or with 1 if no blank can make the lens, 2 for a mistake in the input, and 3 if it
can't write its output.

## What to enter
Lengths are in millimeters, to at most three places. Everything is seen facing the wearer: x is to
the right, y is upward, and angles turn counterclockwise from the right.

| Option | Gives |
|-|-|
| `--sphere`, `--cylinder`, `--axis` | The prescription, in steps of 0.25 D and in either cylinder form. Leave out the last two for a sphere. |
| `--frame` | A CSV file with the columns `x` and `y`: points in order around the outline, which straight sides join. |
| `--pupil X,Y` | The pupil, in the outline's coordinates. The sample frames are right lenses, centered on 0,0. |
| `--catalog` | A CSV file of blanks, with the columns below. The sample's figures are only illustrations. |
| `--eye` | `right` (the default) or `left`. It names the nasal and temporal sides, and mirrors nothing. |
| `--visible` | The least difference in thickness that counts as visible, 0.5 by default. |
| `--svg` | A file for a picture of each material's lens, from the front and in cross section. |

| Column | Holds |
|-|-|
| `name`, `material` | The blank's own name, and the material that it's compared under |
| `index`, `density` | The refractive index (1.3 to 2.2), and grams per cubic centimeter (0.5 to 8) |
| `diameter` | The usable diameter (10 to 200) |
| `base_curve` | The spherical front, in diopters at the customary index of 1.530 (0 to 25) |
| `min_center`, `min_edge` | The least thicknesses allowed (0.01 to 20, in hundredths) |
| `price` | In any one currency |

The thinnest lens usually has the flattest base curve, so list only curves that you would dispense.
NOTES.md has the model's other assumptions.

## What's proved, and what's only tested
Proved, for every input:
- Once a power is read as a decimal, it's held exactly in quarter diopters or refused, never rounded.
- The two cylinder forms become the same prescription, with the written power in each meridian.
  That's all that the solver is given.
- A blank is turned down as too small exactly when, centered on the pupil, it misses a corner of the
  outline, and such a blank is never offered. One that covers the corners covers the sides too.
- An offered lens has at least its blank's minimum center, and its computed edge has at least the
  minimum at every spot where it's measured.
- No thinner center, in steps of 0.01 mm, would keep both minimums with 0.001 mm of edge to spare.
- The offers are in order of computed thickness, with one for each material that can make the lens.
  No blank makes a lens that's thinner than its material's offer.

Only tested:
- The optics that those thicknesses come from. The curves are checked by tracing rays, and the
  thicknesses against a textbook model and cases worked by hand.
- That the spots follow the outline at most 0.1 mm apart, and that the edge keeps its minimum
  between them.
- Turning a blank down as too flat or too steep.
- Weights, verdicts, reading the options and files, the report and the drawings.
