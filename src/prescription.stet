// A prescription for one eye, held exactly.

type Diopters = Decimal(2)

// The strongest that a lens may be in any meridian: 40 diopters.
const max_quarters = 160

// A power as it's written, in quarter diopters. A cylinder may span both extremes.
pub type Quarters = Int where -2 * max_quarters <= it <= 2 * max_quarters

pub data Power { quarters: Quarters }

pub Power is Shown, FromText {
  misfit = "must be diopters in steps of 0.25, such as -4.25"

  fn text(self) -> Text {
    sign = if @quarters > 0 { "+" } else { "" }
    "{sign}{Diopters.units(@quarters * 25)}"
  }

  fn read(text: Str) -> Power? { Power.exactly(try Diopters.read(text)) }
}

fn Power.exactly(diopters: Diopters) -> Power? {
  // A power is never rounded, and every quarter-diopter step in the range is accepted.
  claim if result is some(power) { power.quarters * 25 == diopters.units }
  claim (result is not none) == (diopters.units % 25 == 0 and -80 <= diopters <= 80)

  if diopters.units % 25 != 0 { return none }
  Power { quarters: try Quarters.of(diopters.units / 25) }
}

pub fn Power.diopters(self) -> F64 { F64(@quarters) / 4.0 }

// Degrees counterclockwise, as seen facing the wearer. 0 and 180 are the same meridian.
pub type Axis = Int where 0 <= it <= 180

// A prescription as it's written, with a cylinder of either sign.
pub data Form { sphere: Power, cylinder: Power, axis: Axis }

pub Form is Shown {
  fn text(self) -> Text {
    if @cylinder.quarters == 0 { "{@sphere} sphere" } else { "{@sphere} {@cylinder} x {@axis}" }
  }
}

// The meridian at a right angle to this one, from 1 to 180.
pub fn across(axis: Axis) -> Axis {
  if axis > 90 { axis - 90 } else { axis + 90 }
}

pub type MeridianQuarters = Int where -max_quarters <= it <= max_quarters

// The powers in the two principal meridians. `axis` is the meridian of the higher power, as in the
// minus-cylinder form. Each lens has just one such value, so nothing that's computed from it can
// depend on how it was written.
pub type Prescription {
  pub readonly high: MeridianQuarters,
  pub readonly low: MeridianQuarters,
  pub readonly axis: Axis,
}
  claim @low <= @high and @axis >= 1
  claim if @low == @high { @axis == 180 }

// Returns none if either meridian is stronger than 40 diopters.
pub fn Prescription.of(form: Form) -> Prescription? {
  spec sphere = form.sphere.quarters
  spec combined = sphere + form.cylinder.quarters
  claim (result is not none) == (-160 <= sphere <= 160 and -160 <= combined <= 160)

  // The sphere acts along the written axis, and the cylinder adds to it at a right angle.
  claim if result is some(held) {
    held.has_power(form.axis, sphere) and held.has_power(form.axis + 90, combined)
  }

  along = try MeridianQuarters.of(form.sphere.quarters)
  crossing = try MeridianQuarters.of(along + form.cylinder.quarters)
  axis = if along < crossing {
    across(form.axis)
  } else if along == crossing or form.axis == 0 {
    180
  } else {
    form.axis
  }

  Prescription { high: max(along, crossing), low: min(along, crossing), axis }
}

spec fn Prescription.has_power(self, meridian: Int, quarters: Int) -> Bool {
  turn = (meridian - @axis).floor_mod(180)
  (quarters == @high and (turn == 0 or @low == @high)) or (quarters == @low and turn == 90)
}

pub proof fn both_forms_are_one_prescription(first: Form, second: Form) {
  require second.sphere.quarters == first.sphere.quarters + first.cylinder.quarters
  require second.cylinder.quarters == -first.cylinder.quarters
  require (second.axis - first.axis).abs() == 90
  claim Prescription.of(first) == Prescription.of(second)
}

pub fn Prescription.minus_form(self) -> Form {
  claim Prescription.of(result) == self and result.cylinder.quarters <= 0

  Form {
    sphere: Power { quarters: @high },
    cylinder: Power { quarters: @low - @high },
    axis: @axis,
  }
}

pub fn Prescription.plus_form(self) -> Form {
  claim Prescription.of(result) == self and result.cylinder.quarters >= 0

  Form {
    sphere: Power { quarters: @low },
    cylinder: Power { quarters: @high - @low },
    axis: across(@axis),
  }
}

pub Prescription is Shown {
  fn text(self) -> Text {
    if @low == @high { "{@minus_form()}" } else { "{@minus_form()} (or {@plus_form()})" }
  }
}
