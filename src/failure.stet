// The ways that a run can fail. main gives each its message and exit code.

pub type Failure = no_lens | no_pair | bad_input(Text) | write_failed(Text)
