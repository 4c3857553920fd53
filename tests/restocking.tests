import picker { Picker }
import ./shop { downloads }

const linux_arm: List<Text> = ["Linux", "arm64", "zip"]
const windows_x64: List<Text> = ["Windows", "x64", "zip"]

// Restocks these combinations in the only way that there is, which is by their item.
fn restock(edit page: Picker, combinations: [List<Text>]) {
  for values in combinations {
    var probe = downloads("")
    probe.take_combination(values)
    if probe.outcome() is :available(item) { page.set_available([item], true) }
  }
}

test "restocking two of an item's combinations doesn't offer its third" {
  var page = downloads("")
  page.set_available(["portable.zip"], false)
  restock(edit page, [linux_arm, windows_x64])
  expect page.view() == downloads("").view()
  page.pick("System", "Windows")
  page.pick("Processor", "arm64")
  page.pick("Format", "zip")
  expect page.outcome() == :sold_out("portable.zip")
}
