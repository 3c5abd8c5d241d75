// Which lenses the report shows and advises.
import server/scenarios
import ../main { basic_blanks, box, printed, run_lens, with_inputs }
import ../samples { rectangle, sample_blanks }

const octagon = "x,y\n20,-16\n25,-10\n25,12\n21,16\n-21,16\n-25,12\n-25,-10\n-20,-16\n"

test "a costlier lens isn't advised if it looks like the cheapest" with scenarios {
  options = "--sphere +3.00 --cylinder -1.00 --axis 40 --pupil 3,2"
  with_inputs(rectangle, sample_blanks, () => {
    expect run_lens(options) == printed("sample_plus.out")
  })
}

test "a costlier lens is advised if it's visibly thinner" with scenarios {
  options = "--sphere -4.00 --cylinder -1.25 --axis 20 --pupil 3,2"
  with_inputs(rectangle, sample_blanks, () => {
    expect run_lens(options) == printed("sample_minus.out")
  })
}

test "0.50 mm is worth paying for, and 0.49 mm isn't" with scenarios {
  (center, expected) = each(("1.50", "just_visible.out"), ("1.51", "not_quite_visible.out"))
  plates = """
    name,material,index,density,diameter,base_curve,min_center,min_edge,price
    A,CR-39,1.498,1.32,70,0,2.0,1.0,20
    B,Polycarbonate,1.586,1.20,70,0,{center},1.0,45
    D,1.74 high index,1.735,1.47,70,0,1.1,1.0,210
    C,1.67 high index,1.665,1.35,70,0,1.2,1.0,120
    """
  with_inputs(octagon, plates, () => {
    expect run_lens("--sphere 0 --pupil 3,2") == printed(expected)
  })
}

test "the threshold decides what's visible" with scenarios {
  with_inputs(box, basic_blanks, () => {
    expect not run_lens("--sphere -5 --visible 0.1 --pupil 0,0").stdout
      .contains("no visible difference")
    expect not run_lens("--sphere -5 --visible 2 --pupil 0,0").stdout.contains("visibly thinner")
    expect run_lens("--sphere -5 --visible 0 --pupil 0,0").exit_code == 2
  })
}

// High's thickest edge is 5.53 mm. Both of Middle's are shown as 5.80, but the premium's is
// thinner.
test "a premium blank doesn't hide its material's cheaper one from the best value" with scenarios {
  catalog = """
    name,material,index,density,diameter,base_curve,min_center,min_edge,price
    high,High,1.74,1.47,70,5.3,2,1,90
    basic,Middle,1.69,1.3,70,5.3,2,1,35
    premium,Middle,1.69,1.3,70,5.25,2,1,150
    """
  with_inputs(box, catalog, () => {
    expect run_lens("--sphere -5 --pupil 0,0").stdout
      .contains("\nBest value     Middle, from blank basic: 5.80 mm for 35.00,")
  })
}

test "the cheapest lens is shown, though its material has a thinner one" with scenarios {
  catalog = """
    name,material,index,density,diameter,base_curve,min_center,min_edge,price
    CR-A,CR-39,1.498,1.32,70,4.00,2.0,1.0,20
    CR-B,CR-39,1.498,1.32,75,3.75,2.0,1.0,90
    PC-A,Polycarbonate,1.586,1.20,72,4.00,1.8,1.0,45
    """
  with_inputs(rectangle, catalog, () => {
    expect run_lens("--sphere -1.00 --pupil 3,2") == printed("hidden_cheapest.out")
  })
}

test "the cheapest lens and the best value can each add a row" with scenarios {
  catalog = """
    name,material,index,density,diameter,base_curve,min_center,min_edge,price
    CR-2,CR-39,1.498,1.32,75,2.00,2.0,1.0,35
    CR-6,CR-39,1.498,1.32,70,6.25,2.0,1.0,20
    CR-4,CR-39,1.498,1.32,70,4.00,2.0,1.0,20
    CR-S,CR-39,1.498,1.32,55,2.00,2.0,1.0,10
    HI-1,1.67 high index,1.665,1.35,75,1.00,1.4,1.0,150
    HI-3,1.67 high index,1.665,1.35,70,3.00,1.4,1.0,110
    PC-2,Polycarbonate,1.586,1.20,72,2.00,1.5,1.0,45
    """
  options = "--sphere -5.00 --cylinder -1.00 --axis 20 --pupil -3,2 --eye left"
  with_inputs(octagon, catalog, () => {
    expect run_lens(options) == printed("hidden_best_value.out")
  })
}

test "two lenses of one material get a verdict" with scenarios {
  catalog = """
    name,material,index,density,diameter,base_curve,min_center,min_edge,price
    CR-A,CR-39,1.498,1.32,70,4.00,2.2,1.0,20
    CR-B,CR-39,1.498,1.32,70,2.00,1.8,1.0,32.50
    """
  with_inputs(octagon, catalog, () => {
    expect run_lens("--sphere -3.00 --pupil 3,2 --visible 0.3") == printed("one_material.out")
  })
}

test "a cheaper lens that looks as thin as the best value is named" with scenarios {
  with_inputs(rectangle, sample_blanks, () => {
    expect run_lens("--sphere -3.00 --pupil 3,2") == printed("costs_less.out")
  })
}

// PC-D is exactly 0.50 mm thicker than the best value, and PC-B costs the same as PC-C.
test "the lens that costs less needn't be in the tables" with scenarios {
  catalog = """
    name,material,index,density,diameter,base_curve,min_center,min_edge,price
    CR-2,CR-39,1.498,1.32,70,2.00,2.0,1.0,20
    PC-A,Polycarbonate,1.586,1.20,72,2.00,1.4,1.0,90
    PC-B,Polycarbonate,1.586,1.20,72,2.00,1.55,1.0,45
    PC-C,Polycarbonate,1.586,1.20,72,2.00,1.5,1.0,45
    PC-D,Polycarbonate,1.586,1.20,72,2.00,1.6,1.0,40
    HI-2,1.67 high index,1.665,1.35,70,2.00,1.4,1.0,120
    UH-2,1.74 high index,1.735,1.47,70,2.00,1.3,1.0,210
    """
  with_inputs(rectangle, catalog, () => {
    expect run_lens("--sphere -3.00 --pupil 3,2") == printed("costs_less_unshown.out")
  })
}
