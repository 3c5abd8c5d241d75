# Reviews

## 2027-01-07, at c0d1c81
One minor bug, in the picture. No wrong figure, refusal or advice was found.

Below, the frame is examples/rectangle.csv and the catalog is examples/catalog.csv, unless another
is named.

### Bug: a long name is overprinted and cut off in the picture of one lens
**Input.** `--sphere -4 --pupil 3,2 --svg lens.svg`, with this catalog:

    name,material,index,density,diameter,base_curve,min_center,min_edge,price
    HI-PG-70-200,"1.67 high index, photochromic gray, anti-reflective",1.665,1.35,70,2,1.4,1,180
    HI-PG-70-600,"1.67 high index, photochromic gray, anti-reflective",1.665,1.35,70,6,2.0,1,120

**Right answer.** Each panel's title can be read in full, within its panel. The patient is shown this
picture, and NOTES.md has the title name the blank so that the two can be told apart. A pair's
picture from the same catalog keeps its titles whole.

**What it did.** It exits with 0. Each title is one line, 639 px wide, in a panel of 400 px. The
picture is 800 px wide, and the titles run from -120 to 520 and from 280 to 920. So they're printed
over each other, the first loses its start, and both lose their blank's name. It begins at about 40
characters. The widths are DejaVu Sans Bold's, read from the font, since no SVG viewer was at hand.

### For the owner to decide
These follow the rules as they're written, but could hurt a user.

1. **A pair can get "no visible difference" though one of its lenses is visibly thinner.** With
   `--sphere -2 --left-sphere +2 --bridge 18 --pd 64 --height 20 --min-edge 2`, that's the verdict on
   polycarbonate (0.45 mm), and CR-39 is advised. But the right lens's edge goes from 4.09 to
   3.20 mm, and that lens is the thicker one in CR-39. Should a verdict look at each eye?
2. **With no lens, the last patient's picture stays.** After `--sphere -4 --pupil 3,2 --svg s.svg`,
   the same with `--sphere +12` exits with 1. s.svg still shows the -4.00, and no message says so.
3. **An option that's given twice takes its last value, without warning.** If `left-` is forgotten, as
   in `--sphere -4 --cylinder -1.25 --axis 20 --left-sphere -3 --cylinder -0.5 --axis 70`, the right
   eye gets the left's cylinder, and the left gets none. The report's heading does show it.
4. **An outline that's cut short is closed by a straight side, without warning.** The rectangle's first
   39 lines, with `--sphere -4 --pupil 3,4`, get the 60 mm blank UH-1, where the whole frame needs
   61.45 mm. Nor is there a warning for an outline in centimeters, which gives a lens 5 mm wide.
5. **A true torus can differ by more than README.md's example.** For -10.00 -6.00 x 160 in CR-39, with
   the pupil at 3,2, the thickest edge of 20.31 mm moves by 0.9 mm for the tire form and 3.2 mm for
   the barrel form. The minimum holds well. On both sample frames, from -10 to +8 with cylinders to
   -6, no edge fell under `--min-edge 2`. The worst was 0.0003 mm under 3, and 0.011 mm under 5.

Two that the owner has already settled still happen:
- A blank that's only just too flat can leave no lens. +8.00 -1.00 x 160 in the round frame, with the
  pupil at 2,1, gets none. Asking for more edge, by `--min-edge 1.01`, now gets one from CR-8.
- A blank may have no margin. `--sphere +3 --pupil 5.2,2` needs 64.924 mm, and is advised a 65 mm one.

### What was tried
- **6,000 random runs against a separate model,** half of them pairs, with concave outlines, mounts,
  ties and extreme blanks. It checked centers, edges, curves, weights, refusals, what's shown, the
  best value and the verdicts. Nothing panicked. Three centers differed by one step, each where the
  edge was right at the 0.001 mm to spare and the model measured at other spots.
- **Options and files:** odd numbers, each limit of `--min-edge`, byte order marks, line endings,
  quotes, ragged rows, repeated columns, a file's content twice, markup in names, and tiny, thin and
  huge outlines. Also pipes, a full disk, and `--svg` onto an input through links.
- **About 1,500 pictures on the samples,** for text that overlaps or leaves its panel. None did, though
  the ring just touched a figure in two pictures of one lens.
- **Past the proof:** a center of 32.7 mm has the model's curves.
- **Size:** a pair from 20,000 blanks takes 4 s, and from 2,000 materials 2 s. The slowest run took
  44 s: -16.00 with `--min-edge 20`, on 2,000 blanks and a circle of 20,000 points.
