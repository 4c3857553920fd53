import ./shop { jeans, spelled }

test "any row can be locked, picked or not, and the view shows which are" {
  shop = jeans("Size=M lock=Color lock=Size")
  expect shop.view().rows.map(row => row.is_locked) == [true, false, true]
  expect shop.locks() == ["Size", "Color"]
}

test "locking or unlocking twice is harmless, and changes no pick or its age" {
  var shop = jeans("Fit=slim Size=M Color=red lock=Size lock=Size")
  expect shop.locks() == ["Size"]
  for _ in 0..2 {
    shop.unlock("Size")
    expect shop.locks().is_empty()
    expect spelled(shop.picks()) == "Fit=slim Size=M Color=red"
  }
}

test "an unknown row can't be locked or unlocked" {
  var shop = jeans("lock=Size")
  expect shop.lock("Wash") fails :row("Wash")
  expect shop.unlock("size") fails :row("size")
  expect shop.locks() == ["Size"]
}

test "a locked pick can be cleared, alone or with the others, and its lock stays" {
  var shop = jeans("lock=Size lock=Fit Size=M Fit=slim")
  shop.clear("Size")
  expect spelled(shop.picks()) == "Fit=slim"
  shop.clear_all()
  expect shop.picks().is_empty()
  expect shop.locks() == ["Size", "Fit"]
}
