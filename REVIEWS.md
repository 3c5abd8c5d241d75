# Reviews

## 2027-01-07, at c0d1c81
One minor bug, in the picture. No wrong figure, refusal or advice was found.

Below, the frame is examples/rectangle.csv and the catalog is examples/catalog.csv, unless another
is named.

### Bug: a long name is overprinted and cut off in the picture of one lens
**Input.** `--sphere -4 --pupil 3,2 --svg lens.svg`, with this catalog:

    name,material,index,density,diameter,base_curve,min_center,min_edge,price
    HI-PG-70-200,"1.67 high index, photochromic gray, anti-reflective",1.665,1.35,70,2,1.4,1,180
    HI-PG-70-600,"1.67 high index, photochromic gray, anti-reflective",1.665,1.35,70,6,2.0,1,120

**Right answer.** Each panel's title can be read in full, within its panel. The patient is shown this
picture, and NOTES.md has the title name the blank so that the two can be told apart. A pair's
picture from the same catalog keeps its titles whole.

**What it did.** It exits with 0. Each title is one line, 639 px wide, in a panel of 400 px. The
picture is 800 px wide, and the titles run from -120 to 520 and from 280 to 920. So they're printed
over each other, the first loses its start, and both lose their blank's name. It begins at about 40
characters. The widths are DejaVu Sans Bold's, read from the font, since no SVG viewer was at hand.

### For the owner to decide
These follow the rules as they're written, but could hurt a user.

1. **A pair can get "no visible difference" though one of its lenses is visibly thinner.** With
   `--sphere -2 --left-sphere +2 --bridge 18 --pd 64 --height 20 --min-edge 2`, that's the verdict on
   polycarbonate (0.45 mm), and CR-39 is advised. But the right lens's edge goes from 4.09 to
   3.20 mm, and that lens is the thicker one in CR-39. Should a verdict look at each eye?
2. **With no lens, the last patient's picture stays.** After `--sphere -4 --pupil 3,2 --svg s.svg`,
   the same with `--sphere +12` exits with 1. s.svg still shows the -4.00, and no message says so.
3. **An option that's given twice takes its last value, without warning.** If `left-` is forgotten, as
   in `--sphere -4 --cylinder -1.25 --axis 20 --left-sphere -3 --cylinder -0.5 --axis 70`, the right
   eye gets the left's cylinder, and the left gets none. The report's heading does show it.
4. **An outline that's cut short is closed by a straight side, without warning.** The rectangle's first
   39 lines, with `--sphere -4 --pupil 3,4`, get the 60 mm blank UH-1, where the whole frame needs
   61.45 mm. Nor is there a warning for an outline in centimeters, which gives a lens 5 mm wide.
5. **A true torus can differ by more than README.md's example.** For -10.00 -6.00 x 160 in CR-39, with
   the pupil at 3,2, the thickest edge of 20.31 mm moves by 0.9 mm for the tire form and 3.2 mm for
   the barrel form. The minimum holds well. On both sample frames, from -10 to +8 with cylinders to
   -6, no edge fell under `--min-edge 2`. The worst was 0.0003 mm under 3, and 0.011 mm under 5.

Two that the owner has already settled still happen:
- A blank that's only just too flat can leave no lens. +8.00 -1.00 x 160 in the round frame, with the
  pupil at 2,1, gets none. Asking for more edge, by `--min-edge 1.01`, now gets one from CR-8.
- A blank may have no margin. `--sphere +3 --pupil 5.2,2` needs 64.924 mm, and is advised a 65 mm one.

### What was tried
- **6,000 random runs against a separate model,** half of them pairs, with concave outlines, mounts,
  ties and extreme blanks. It checked centers, edges, curves, weights, refusals, what's shown, the
  best value and the verdicts. Nothing panicked. Three centers differed by one step, each where the
  edge was right at the 0.001 mm to spare and the model measured at other spots.
- **Options and files:** odd numbers, each limit of `--min-edge`, byte order marks, line endings,
  quotes, ragged rows, repeated columns, a file's content twice, markup in names, and tiny, thin and
  huge outlines. Also pipes, a full disk, and `--svg` onto an input through links.
- **About 1,500 pictures on the samples,** for text that overlaps or leaves its panel. None did, though
  the ring just touched a figure in two pictures of one lens.
- **Past the proof:** a center of 32.7 mm has the model's curves.
- **Size:** a pair from 20,000 blanks takes 4 s, and from 2,000 materials 2 s. The slowest run took
  44 s: -16.00 with `--min-edge 20`, on 2,000 blanks and a circle of 20,000 points.

## 2027-01-07, a second review, at 6c0168b
One more minor bug, also in the picture of one lens. No figure, refusal or advice was found that
breaks a rule. The program hasn't changed since the review above, so that one's findings stand.

The frame and the catalog are again the samples, unless another is named. cat-eye.csv is a right lens
with the columns `x,y` and these eight rows:

    24,2   17,10   -5,13   -24,19   -24,2   -16,-13   0,-17   17,-11

### Bug: the ring strikes out an edge's figure in the picture of one lens
**Input.** `--sphere +1 --cylinder -1 --axis 50 --pupil 2,2 --frame cat-eye.csv --svg lens.svg`

**Right answer.** All eight figures around each lens can be read. SPEC.md has the command show the edge
all the way around and draw where it's thickest, and this is the figure at that very place.

**What it did.** It exits with 0. In all five panels, the ring runs through the upper temporal figure,
in the same color. CR-39's "2.00" also lies partly on the dark red rim, and can hardly be read. This
was seen in the picture as librsvg draws it. It's rare: the ring went this far into a figure in 7 of
888 runs on this frame. The caption and the report still give the thickness.

### For the owner to decide
These follow the rules as they're written, but could hurt a user. Each gives a report, and no warning.

1. **The best value can cost far more than a lens that looks the same as it does.** With
   `--sphere -3 --pupil 3,2`, it's 1.67 high index: 3.54 mm for 120.00. Polycarbonate is 3.94 mm for
   45.00, so the patient pays 75.00 for 0.40 mm, which doesn't count as visible. Polycarbonate loses
   only because the 1.74 lens, which isn't advised, is visibly thinner than it. This is common: it
   happens for every sphere from -2.00 to -3.75, and from +2.75 to +5.00. Should the best value have
   to be visibly thinner than every cheaper lens, and not just than the cheapest?
2. **The other eye's outline can get a blank that's too small.** README.md says that `--eye` mirrors
   nothing, but a pair does mirror the same file, and `--help` doesn't say which eye `--frame` is of.
   `--sphere -4 --eye left --pupil -3,2 --frame cat-eye.csv` gives 3.31 mm from the 60 mm blank UH-1.
   The real left lens needs 63.813 mm, and is 4.17 mm thick. A pair from a tracing of the left lens
   goes wrong in the same way. Should `--help` or the report say whose outline it takes this to be?
3. **Ditto marks in an extra column lose blanks.** Add a column `note` to the catalog, and type a lone
   `"` in it for HI-2, HI-5, UH-1 and UH-2. That's valid CSV, in which HI-5 and UH-2 are inside notes.
   `--sphere -4 --pupil 3,2` then names neither, and its thinnest lens is 4.14 mm, not 3.90 mm.
   Should a cell with a line break be refused?
4. **A row that's commented out is still advised.** With `#` before HI-2's row, the same run's best
   value is "from blank #HI-2".
5. **A decimal comma in `--height` gives two heights.** Take a box of 50 by 30 mm, with
   `--sphere -4 --left-sphere -4 --bridge 16 --pd 66`. The thinnest pair is 3.78 mm with
   `--height 16.5`, and 6.01 mm with `--height 16,5`, which also changes the advice. The report
   gives each pupil's coordinates, but not the heights as they were read.

### What was tried
Most runs used nine new frames, such as an aviator, a cat-eye, a half-eye, a hexagon and a child's.

- **The sketch in the terminal,** in 2,800 reports. Each had its pupil, and the table's eight figures.
- **600 jobs, each put five other ways:** in the other cylinder form, far from the origin, mirrored,
  turned by 90°, and traced backward from another point. The advice, thicknesses and weights held.
  Tracing backward can move the thickest edge's mark, as the rule for ties allows. It moved by up to
  25° along one side, or to the opposite side where one meridian has no power.
- **574 pairs' pictures, measured against the options and the report.** The bridge, the pupils and the
  cross sections were right to 0.05 mm, and the rings to 0.6°.
- **About 3,600 pictures of one lens,** for figures under the ring. Four pictures were also viewed.
- **3,000 awkward pairs with `--svg`:** spiky outlines, pupils almost on the edge, bridges from 0.02 to
  60 mm, and extreme blanks. None panicked or took over 5 s, and every picture was well formed.
- **Input as people write it:** axes such as 090, "plano", decimal commas, an empty price, and a
  catalog that isn't UTF-8. Apart from the cases above, each was read rightly or refused.
- **Saving:** eight runs at once onto one picture left a whole one, and a file keeps its permissions.
  An input that's read through /dev/stdin isn't overwritten. `--svg f > f` keeps only the picture.
