import ./shop { jeans, spelled }

test "any row can be locked, picked or not, and the view shows which are" {
  shop = jeans("Size=M lock=Color lock=Size")
  expect shop.view().rows.map(row => row.is_locked) == [true, false, true]
  expect shop.locks() == ["Size", "Color"]
}

test "locking or unlocking twice is harmless, and changes no pick or its age" {
  var shop = jeans("Fit=slim Size=M Color=red lock=Size lock=Size")
  expect shop.locks() == ["Size"]
  for _ in 0..2 {
    shop.unlock("Size")
    expect shop.locks().is_empty()
    expect spelled(shop.picks()) == "Fit=slim Size=M Color=red"
  }
}

test "an unknown row can't be locked or unlocked" {
  var shop = jeans("lock=Size")
  expect shop.lock("Wash") fails :row("Wash")
  expect shop.unlock("size") fails :row("size")
  expect shop.locks() == ["Size"]
}

test "a locked pick can be cleared, alone or with the others, and its lock stays" {
  var shop = jeans("lock=Size lock=Fit Size=M Fit=slim")
  shop.clear("Size")
  expect spelled(shop.picks()) == "Fit=slim"
  shop.clear_all()
  expect shop.picks().is_empty()
  expect shop.locks() == ["Size", "Fit"]
}

test "locks and picks are restored in either order, even if the item has sold out since" {
  var saved = jeans("lock=Size lock=Color Size=M Fit=loose Color=black"), shop = jeans("")
  saved.set_available(["M-loose-black"], true)
  locked_first = each(0..=2)
  for row in saved.locks()[..locked_first] { shop.lock(row) }
  for choice in saved.picks() { shop.pick(choice.row, choice.value) }
  for row in saved.locks()[locked_first..] { shop.lock(row) }
  expect shop.locks() == ["Size", "Color"]
  expect spelled(shop.picks()) == "Size=M Fit=loose Color=black"
  expect shop.outcome() == :sold_out("M-loose-black")
}

test "a copy keeps its own locks" {
  original = jeans("lock=Size")
  var other = copy original
  other.unlock("Size")
  expect other.locks().is_empty()
  expect original.locks() == ["Size"]
}
