const header = "name,material,index,density,diameter,base_curve,min_center,min_edge,price\n"

test "a row is a blank, and other columns are ignored" {
  text = """
    maker, price, name, material, index, density, diameter, base_curve, min_center, min_edge
    Acme, 45.5, P-70, Poly, 1.586, 1.2, 70, 4.25, 1.5, 1
    """
  [blank] = read_blanks(text) else panic("there's one row")
  expect (blank.name, blank.material) == ("P-70", "Poly")
  expect blank.index == 1.586 and blank.density == 1.2 and blank.price == 45.5
  expect blank.diameter == 70 and blank.base_curve == 4.25
  expect blank.min_center == 1.5 and blank.min_edge == 1
}

test "an impossible blank is refused, with its line" {
  row = each(
    ",Poly,1.586,1.2,70,4,1.5,1,45",
    "P,Po\u{1b}ly,1.586,1.2,70,4,1.5,1,45",
    "P,Poly,1,1.2,70,4,1.5,1,45",
    "P,Poly,1.586,0,70,4,1.5,1,45",
    "P,Poly,1.586,1.2,0,4,1.5,1,45",
    "P,Poly,1.586,1.2,70,-4,1.5,1,45",
    "P,Poly,1.586,1.2,53,20,1.5,1,45",
    "P,Poly,1.586,1.2,70,4,0,1,45",
    "P,Poly,1.586,1.2,70,4,1.5,1.004,45",
    "P,Poly,1.586,1.2,70,4,1.5,1,-45",
  )
  expect read_blanks(header + row) fails csv.RecordError { line: 2, .. }
}

test "a catalog needs blanks, each with its own name" {
  row = "P,Poly,1.586,1.2,70,4,1.5,1,45\n"
  expect read_blanks(header) fails CatalogError.empty
  expect read_blanks(header + row + row) fails CatalogError.repeated_name("P")
}
