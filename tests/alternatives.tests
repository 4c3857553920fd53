import picker { Alternative, Choice, Picker, TakeError }
import ./shop { jeans, mug, spelled, universal_download }

fn listed(shop: Picker, limit: Size) -> List<Text> {
  shop.alternatives(limit).map(found => "{found.item} ({spelled(found.gives_up)})")
}

test "alternatives have the locked picks, and rank by how many picks they keep, age and position" {
  var shop = jeans("lock=Size Size=M Fit=slim Color=blue")
  expect shop.outcome() == :sold_out("M-slim-blue")
  expect listed(shop, each(4, 10, 1 << 56)) == [
    "M-loose-blue (Fit=slim)",
    "M-slim-red (Color=blue)",
    "M-loose-red (Fit=slim Color=blue)",
    "M-loose-green (Fit=slim Color=blue)",
  ]

  shop.unlock("Size")
  expect listed(shop, 4) == [
    "M-loose-blue (Fit=slim)",
    "M-slim-red (Color=blue)",
    "S-loose-blue (Size=M Fit=slim)",
    "S-slim-red (Size=M Color=blue)",
  ]
}

test "an alternative has its values, and names what it gives up in row order and not by age" {
  expect jeans("lock=Size Color=blue Fit=slim Size=M").alternatives(3)[2] == Alternative {
    item: "M-loose-red",
    values: ["M", "loose", "red"],
    gives_up: [Choice { row: "Fit", value: "slim" }, Choice { row: "Color", value: "blue" }],
  }
}

test "there's no alternative until something with the locked picks is in stock" {
  var shop = jeans("lock=Size lock=Color Size=M Fit=loose Color=black")
  expect shop.alternatives(10).is_empty()
  shop.set_available(["M-loose-black"], true)
  expect listed(shop, 10) == ["M-loose-black ()"]
  expect shop.alternatives(0).is_empty()
}

test "an alternative doesn't have to keep an automatic choice, even in a locked row" {
  expect listed(jeans("lock=Size Color=black"), 2)
    == ["L-slim-black ()", "S-slim-red (Color=black)"]
}

test "combinations that share an item are separate alternatives" {
  expect universal_download().alternatives(10).map(found => found.values[0]) == ["arm64", "x64"]
}

test "taking a combination keeps the age of shared picks, and adds the others in row order" {
  var shop = jeans("lock=Size Size=M Fit=slim Color=blue")
  shop.take_combination(["M", "loose", "blue"])
  expect spelled(shop.picks()) == "Size=M Color=blue Fit=loose"
  expect shop.outcome() == :available("M-loose-blue")
  shop.take_combination(["M", "slim", "red"])
  expect spelled(shop.picks()) == "Size=M Fit=slim Color=red"
}

test "a combination is refused as unknown, else as sold out, else for a locked pick" {
  var shop = jeans("lock=Size Size=M Fit=slim Color=blue")
  shop.set_available(["L-slim-black"], false)
  before = shop.view()
  expect shop.take_combination(["M", "slim", "green"]) fails :unknown
  expect shop.take_combination(["M", "slim"]) fails :unknown
  expect shop.take_combination(["M", "slim", "red", "red"]) fails :unknown
  expect shop.take_combination(["M", "loose", "black"]) fails :sold_out("M-loose-black")
  expect shop.take_combination(["L", "slim", "black"]) fails :sold_out("L-slim-black")
  expect shop.take_combination(["S", "slim", "red"]) fails :blocked([
    Choice { row: "Size", value: "M" },
  ])
  expect spelled(shop.picks()) == "Size=M Fit=slim Color=blue"
  expect shop.view() == before
}

test "taking a combination fills a locked row that has no pick, which is then protected" {
  var shop = jeans("lock=Size Color=black")
  shop.take_combination(["S", "slim", "red"])
  expect spelled(shop.picks()) == "Size=S Fit=slim Color=red"
  expect shop.take_combination(["L", "slim", "black"]) fails :blocked(_)
}

test "a product with no options is its own alternative, and an empty catalog has none" {
  var shop = mug(), empty = Picker([], [])
  expect listed(shop, 10) == ["mug ()"]
  expect shop.take_combination([]) succeeds
  expect empty.alternatives(10).is_empty()
  expect empty.take_combination([]) fails :unknown
}

test "a refusal says why the combination wasn't taken" {
  expect TakeError.unknown.text() == "no combination has those values"
  expect TakeError.sold_out("mug").text() == `the item "mug" is sold out`
  expect TakeError.blocked([Choice { row: "Size", value: "M" }]).text()
    == `locked picks are in the way: "M" in the row "Size"`
}
