// Tries every blank in the catalog for one eye.
import ./advice { Candidate }
import ./catalog { Blank }
import ./lens { Job, Lens, Refusal, cut }

pub data Refused { blank: Blank, reason: Refusal }

// The two lists divide the whole catalog between them, in its order.
pub data Trial { candidates: List<Candidate<Blank>>, refused: List<Refused> }

pub fn Trial.has_lens_in(self, material: Str) -> Bool {
  @candidates.any(candidate => candidate.material == material)
}

pub spec fn as_candidate(lens: Lens) -> Candidate<Blank> {
  blank = lens.blank
  Candidate {
    source: blank,
    material: blank.material,
    thickest: lens.thickest(),
    price: blank.price,
  }
}

pub fn try_blanks(job: Job, blanks: [Blank]) -> Trial {
  // Each blank that can make the lens is a candidate, and no other is.
  claim every blank in blanks {
    if cut(job, blank) is :made(lens) {
      lens.blank == blank and result.candidates.has(as_candidate(lens))
    }
  }

  claim every entry in result.candidates {
    blanks.has(entry.source)
      and cut(job, entry.source) is :made(lens)
      and as_candidate(lens) == entry
  }

  // Each blank that's turned down is listed with its reason, and no other is.
  claim every blank in blanks {
    if cut(job, blank) is :refused(reason) { result.refused.has(Refused { blank, reason }) }
  }

  claim every entry in result.refused {
    blanks.has(entry.blank) and cut(job, entry.blank) is :refused(reason) and reason == entry.reason
  }

  var candidates = List<Candidate<Blank>>(), refused = List<Refused>()
  for blank in blanks {
    match cut(job, blank) {
      :made(lens) => candidates.push(Candidate {
        source: blank,
        material: blank.material,
        thickest: lens.thickest(),
        price: blank.price,
      })
      :refused(reason) => refused.push(Refused { blank, reason })
    }
  }

  Trial { candidates, refused }
}

// The lens from a blank that's known to make one.
pub fn cut_again(job: Job, blank: Blank) -> Lens {
  claim result.blank == blank and cut(job, blank) is :made(lens) and identical(lens, result)

  :made(lens) = cut(job, blank) else panic("a candidate makes the lens")
  lens
}
