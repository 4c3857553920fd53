import picker { Blocked, Choice, Picker }
import ./shop { downloads, mug, spelled }

// Opens the item, checks that opening it again changes nothing, and returns the picks' values.
fn open(edit page: Picker, item: Str) -> Text {
  page.open_item(item)
  var again = copy page
  again.open_item(item)
  expect again.picks() == page.picks()
  expect again.view() == page.view()
  page.picks().map(pick => pick.value).join(" ")
}

test "opening an item picks its values in row order, and resolves it" {
  var page = downloads("")
  expect open(edit page, "win.exe") == "Windows x64 installer"
  expect page.outcome() == :available("win.exe")
}

test "the picks that an item shares keep their age, and the others are replaced" {
  var page = downloads("Format=zip Processor=x64 System=Linux")
  expect open(edit page, "win.exe") == "x64 Windows installer"
  expect page.outcome() == :available("win.exe")
}

test "a sold-out item opens too" {
  var page = downloads("System=Linux")
  expect open(edit page, "win-arm.exe") == "Windows arm64 installer"
  expect page.outcome() == :sold_out("win-arm.exe")
}

test "of an item's combinations, the one that keeps the most picks opens, or else the first" {
  var fresh = downloads(""), on_arm = downloads("Processor=arm64")
  expect open(edit fresh, "mac.dmg") == "macOS x64 installer"
  expect open(edit on_arm, "mac.dmg") == "arm64 macOS installer"
}

test "an available combination comes before a closer one, and a tie keeps the newer pick" {
  var page = downloads("System=Windows Processor=arm64")
  expect open(edit page, "portable.zip") == "arm64 Linux zip"
  expect page.outcome() == :available("portable.zip")
  page = downloads("Processor=arm64 System=Windows")
  expect open(edit page, "portable.zip") == "Windows x64 zip"
}

test "the closest combination opens if they're all sold out" {
  var page = downloads("")
  page.set_available(["portable.zip"], false)
  page.pick("System", "Windows")
  page.pick("Processor", "arm64")
  expect open(edit page, "portable.zip") == "Windows arm64 zip"
  expect page.outcome() == :sold_out("portable.zip")
}

test "an unknown item is refused by name, and opening makes an automatic choice a real pick" {
  var page = downloads("System=Linux Processor=x64")
  expect page.open_item("Win.exe") fails :item("Win.exe")
  expect spelled(page.picks()) == "System=Linux Processor=x64"
  expect page.view().rows[2].selected == :automatic("zip")
  expect open(edit page, "linux.zip") == "Linux x64 zip"
  expect page.view().rows[2].selected == :picked("zip")
}

test "a sold-out combination that the rows show gives way to an available one of its item" {
  var page = downloads("System=Windows Processor=arm64 Format=zip")
  expect page.outcome() == :sold_out("portable.zip")
  expect open(edit page, "portable.zip") == "arm64 zip Linux"
  expect page.outcome() == :available("portable.zip")
}

test "a product with no options opens, and an empty catalog has nothing to open" {
  var shop = mug(), empty = Picker([], [])
  expect open(edit shop, "mug") == ""
  expect shop.outcome() == :available("mug")
  expect empty.open_item("") fails :item("")
}

test "an item that lacks locked picks is blocked, and names them in row order" {
  var page =
    downloads("lock=System lock=Processor lock=Format Format=zip Processor=x64 System=Linux")
  before = page.view()
  expect page.open_item("win.exe") fails Blocked {
    blocked_by: [Choice { row: "System", value: "Linux" }, Choice { row: "Format", value: "zip" }],
  }

  expect spelled(page.picks()) == "Format=zip Processor=x64 System=Linux"
  expect page.view() == before
  page.unlock("System")
  page.unlock("Format")
  expect open(edit page, "win.exe") == "x64 Windows installer"
}

test "a blocked item names the older locked pick in a tie, whatever else is picked" {
  var page = downloads("lock=System lock=Processor System=Linux Processor=x64 Format=zip")
  expect page.open_item("portable.zip") fails Blocked {
    blocked_by: [Choice { row: "System", value: "Linux" }],
  }
}

test "a combination with the locked picks opens instead of a better one, even if it's sold out" {
  var page = downloads("lock=System System=Windows Processor=arm64")
  expect open(edit page, "portable.zip") == "Windows x64 zip"
  page = downloads("lock=System lock=Processor System=Windows Processor=arm64")
  expect open(edit page, "portable.zip") == "Windows arm64 zip"
  expect page.outcome() == :sold_out("portable.zip")
}

test "opening fills a locked row that has no pick, which is protected until it's cleared" {
  var page = downloads("lock=Format System=Linux")
  expect page.view().rows[2].selected == :automatic("zip")
  expect open(edit page, "win.exe") == "Windows x64 installer"
  expect page.open_item("linux.zip") fails Blocked { .. }
  page.clear_all()
  expect open(edit page, "linux.zip") == "Linux x64 zip"
  expect page.locks() == ["Format"]
}
