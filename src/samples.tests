// Prescriptions, blanks and frames that the tests share.
import ./catalog { Blank }
import ./prescription { Axis, Form, Power, Prescription }

pub fn rx(sphere: Str, cylinder: Str = "0", axis: Axis = 180) -> Prescription {
  Prescription.of(Form { sphere: power(sphere), cylinder: power(cylinder), axis })
    else panic("the sample is in range")
}

fn power(text: Str) -> Power { Power.read(text) else panic("the sample is a power") }

// Its front has a radius of 100 mm, and a power of 5 diopters.
pub fn plain_blank() -> Blank {
  Blank {
    name: "plain",
    material: "Plain",
    index: 1.5,
    density: 1.25,
    diameter: 70,
    base_curve: 5.3,
    min_center: 2,
    min_edge: 1,
    price: 20,
  }
}
