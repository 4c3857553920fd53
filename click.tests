import ./catalog { Combination }

const small = Pick { row: 0, value: "S" }
const cotton = Pick { row: 1, value: "Cotton" }
const red = Pick { row: 2, value: "Red" }
const blue = Pick { row: 2, value: "Blue" }

fn in_blue(size: Str, fabric: Str, is_available: Bool = true) -> Listing {
  Frozen.of(Combination { item: "shirt", values: [size, fabric, "Blue"], is_available })
}

test "a compatible value replaces its own row's pick, and becomes the newest" {
  expect click([in_blue("M", "Silk"), in_blue("S", "Cotton")], [small, red, cotton], Set(), blue)
    == Click { label: :compatible, picks: [small, cotton, blue] }
}

test "a value that's sold out with the other picks leaves them alone" {
  offers = [in_blue("S", "Cotton", is_available: false), in_blue("M", "Cotton")]
  expect click(offers, [small, cotton], Set(), blue)
    == Click { label: :sold_out, picks: [small, cotton, blue] }
}

test "a conflict gives up as few picks as it can" {
  expect click([in_blue("M", "Silk"), in_blue("S", "Silk")], [small, cotton], Set(), blue)
    == Click { label: :conflict, picks: [small, blue] }
}

test "a conflict gives up the older pick in a tie" {
  offers = [in_blue("S", "Silk"), in_blue("M", "Cotton")]
  expect click(offers, [small, cotton], Set(), blue).picks == [cotton, blue]
  expect click(offers, [cotton, small], Set(), blue).picks == [small, blue]
}

test "a repair passes over a closer combination that's sold out" {
  offers = [in_blue("S", "Silk", is_available: false), in_blue("M", "Silk")]
  expect click(offers, [small, cotton], Set(), blue) == Click { label: :conflict, picks: [blue] }
}

test "a value that's available nowhere is sold out, and still repairs to one that exists" {
  expect click([in_blue("S", "Silk", is_available: false)], [small, cotton], Set(), blue)
    == Click { label: :sold_out, picks: [small, blue] }
}
