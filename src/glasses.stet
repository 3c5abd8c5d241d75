// Compares the pairs of lenses that are worth showing.
import ./advice { Candidate, Visible, best_value_of, shortlist }
import ./catalog { Blank, Money, Name }
import ./eye { Eye }
import ./fitting { Measurement }
import ./lens { Job, Lens }
import ./millimeters { Mm }
import ./pairing { Blanks, Tolerance, contenders }
import ./trial { Trial, cut_again, try_blanks }

// What the two lenses have to do and to fit, how far apart they are, and how alike their fronts
// have to be.
pub data PairJob { right: Job, left: Job, bridge: Measurement, tolerance: Tolerance }

pub fn PairJob.for_eye(self, eye: Eye) -> read Job {
  if eye is :right { @right } else { @left }
}

pub data Pair { right: Lens, left: Lens }

pub fn Pair.lens(self, eye: Eye) -> read Lens {
  if eye is :right { @right } else { @left }
}

pub fn Pair.blanks(self) -> Blanks { Blanks { right: @right.blank, left: @left.blank } }
pub fn Pair.material(self) -> Str { @right.blank.material }
pub fn Pair.thickest(self) -> Mm { max(@right.thickest(), @left.thickest()) }
pub fn Pair.price(self) -> Money { @right.blank.price + @left.blank.price }

pub type Obstacle = no_lens | no_right_lens | no_left_lens | unlike_curves
pub data Unpaired { material: Name, obstacle: Obstacle }

// `offers` are the pairs that are shown, thinnest first: each material's thinnest, the cheapest and
// the best value. `unpaired` has the other materials, in the catalog's order.
pub type PairComparison {
  pub readonly offers: List<Pair>,
  pub readonly candidates: List<Candidate<Blanks>>,
  pub readonly unpaired: List<Unpaired>,
  pub readonly right: Trial,
  pub readonly left: Trial,
  pub readonly visible: Visible,
}

pub fn compare_pairs(job: PairJob, blanks: [Blank], visible: Visible) -> PairComparison {
  right = try_blanks(job.right, blanks)
  left = try_blanks(job.left, blanks)
  candidates = contenders(right.candidates, left.candidates, job.tolerance)
  offers = shortlist(candidates, visible).map(chosen => Pair {
    right: cut_again(job.right, chosen.source.right),
    left: cut_again(job.left, chosen.source.left),
  })

  unpaired = Set.of(blanks.map(blank => blank.material))
    .keys()
    .filter(material => not offers.any(pair => pair.material() == material))
    .map(material => Unpaired {
      material,
      obstacle: obstacle(right.has_lens_in(material), left.has_lens_in(material)),
    })

  PairComparison { offers, candidates, unpaired, right, left, visible }
}

// Why a material has no pair.
table obstacle(makes_right: Bool, makes_left: Bool) -> Obstacle {
  false | false => :no_lens
  false | true  => :no_right_lens
  true  | false => :no_left_lens
  true  | true  => :unlike_curves
}

// The cheapest pair in the catalog, which the other offers are judged against.
pub fn PairComparison.cheapest(self) -> read Pair? { @offers.min_by(offer => offer.price()) }

pub fn PairComparison.best_value(self) -> Candidate<Blanks>? {
  best_value_of(@candidates, @visible)
}
