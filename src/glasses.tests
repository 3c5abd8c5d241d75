import ./outline { Point }
import ./samples { box_frame, made, plain_blank, rx }

// The right lens needs a blank 68.3 mm across, and the left one needs a steep front.
fn unlike_eyes(tolerance: Tolerance) -> PairJob {
  PairJob {
    right: Job { prescription: rx("-5", "-1", 30), frame: box_frame(Point { x: 5, y: 0 }) },
    left: Job { prescription: rx("+4"), frame: box_frame() },
    bridge: 18,
    tolerance,
  }
}

fn names(pair: Pair) -> Text { "{pair.right.blank.name}+{pair.left.blank.name}" }

test "one eye's steep front holds the other's back, unless the tolerance allows both" {
  blanks = [plain_blank(), Blank { ..plain_blank(), name: "flat", base_curve: 1 }]
  expect compare_pairs(unlike_eyes(4.29), blanks, 0.5).offers.map(names) == ["plain+plain"]
  expect compare_pairs(unlike_eyes(4.3), blanks, 0.5).offers.map(names) == ["flat+plain"]
}

test "each lens is cut for its own eye, and the pair is as thick as the thicker" {
  job = unlike_eyes(1)
  costly = Blank { ..plain_blank(), price: 1_000_000_000 }
  comparison = compare_pairs(job, [costly], 0.5)
  pair = comparison.offers[0]
  expect pair.right.edge == made(job.right.prescription, job.right.frame).edge
  expect pair.left.edge == made(job.left.prescription, job.left.frame).edge
  shown = comparison.advice.shown[0]
  expect shown.thickest == pair.right.thickest() and shown.thickest > pair.left.thickest()
  expect shown.price == 2_000_000_000
}

test "a material with no pair is listed once, where it first appears, with the reason" {
  flat = Blank { ..plain_blank(), base_curve: 1 }
  small = Blank { ..plain_blank(), diameter: 60 }
  blanks = [
    Blank { ..flat, material: "Unlike" },
    Blank { ..small, material: "Small" },
    flat,
    Blank { ..flat, material: "Flat" },
    Blank { ..flat, material: "Both", diameter: 60 },
    Blank { ..small, material: "Unlike" },
    plain_blank(),
  ]
  expect compare_pairs(unlike_eyes(1), blanks, 0.5).unpaired == [
    Unpaired { material: "Unlike", obstacle: :unlike_curves },
    Unpaired { material: "Small", obstacle: :no_right_lens },
    Unpaired { material: "Flat", obstacle: :no_left_lens },
    Unpaired { material: "Both", obstacle: :no_lens },
  ]
}
