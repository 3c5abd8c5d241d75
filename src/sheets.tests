// Draws pictures for the tests, and reads them back.
import ./catalog { Blank, Minimum }
import ./comparison { compare }
import ./eye { Eye }
import ./fitting { Fitting }
import ./glasses { PairJob, compare_pairs }
import ./lens { Job }
import ./outline { Outline }
import ./picture { pair_picture, picture }
import ./prescription { Prescription }
import ./svg_reader { Sheet }

pub fn lens_sheet(job: Job, blanks: [Blank], eye: Eye = :right) -> Sheet {
  Sheet.read(picture(job, compare(job, blanks, 0.5), eye) else panic("there's a lens"))
}

pub fn pair_sheet(job: PairJob, blanks: [Blank]) -> Sheet {
  Sheet.read(pair_picture(job, compare_pairs(job, blanks, 0.5)) else panic("there's a pair"))
}

pub fn fitted(
  outline: Outline,
  fitting: Fitting,
  right: Prescription,
  left: Prescription,
) -> PairJob? {
  PairJob {
    right: Job { prescription: right, frame: try fitting.frame(outline, :right) },
    left: Job { prescription: left, frame: try fitting.frame(outline, :left) },
    bridge: fitting.bridge,
    tolerance: 1,
  }
}

pub fn with_mount(job: PairJob, mount_edge: Minimum?) -> PairJob {
  PairJob { ..job, right: Job { ..job.right, mount_edge }, left: Job { ..job.left, mount_edge } }
}
