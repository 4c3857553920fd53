import system { FakeEnv, FakeLog, FakeStdout }

fn run(take arguments: List<Text>) -> (u8, Text) {
  var stdout = FakeStdout.new()
  code = with Console = edit stdout, Log = FakeLog.new(), Env = FakeEnv { arguments } { main() }
  (code, stdout.out.utf8_lossy())
}

test "the page shows picks, automatic choices, repairs and the download" {
  (code, page) = run(["System=Windows", "Format=zip"])
  expect code == 0
  expect page == """
    System
      ( ) Linux
      ( ) macOS    changes Format to dmg
      (*) Windows
    Processor
      (=) x64
      ( ) arm64    unavailable
      ( ) riscv64  changes System to Linux
    Format
      ( ) deb      changes System to Linux
      ( ) dmg      changes System to macOS
      (*) zip
    Download app-win-x64.zip

    """
}

test "a click that's misspelled draws nothing" {
  expect run(["Linux"]) == (2, "")
  expect run(["System=BeOS"]) == (1, "")
}

test "the page shows locks, what they block, and alternatives that keep them" {
  (code, page) = run(["lock=System", "System=Windows", "Processor=arm64"])
  expect code == 0
  expect page == """
    System (locked)
      ( ) Linux
      ( ) macOS
      (*) Windows  unavailable
    Processor
      ( ) x64
      (*) arm64    unavailable
      ( ) riscv64  blocked by Windows, which you locked
    Format
      ( ) deb      blocked by Windows, which you locked
      ( ) dmg      blocked by Windows, which you locked
      (=) zip      unavailable
    Sorry, app-win-arm64.zip isn't available.
      Try app-win-x64.zip, which gives up arm64

    """
}

test "the page lists three alternatives once the row is unlocked" {
  (_, page) = run(["lock=System", "System=Windows", "Processor=arm64", "unlock=System"])
  expect page.lines().last_items(4) == [
    "Sorry, app-win-arm64.zip isn't available.",
    "  Try app-arm64.deb, which gives up Windows",
    "  Try app.dmg, which gives up Windows",
    "  Try app-win-x64.zip, which gives up arm64",
  ]
}

test "the page says when the locks leave no alternative" {
  (_, page) = run(["lock=System", "lock=Processor", "System=Windows", "Processor=arm64"])
  expect page.ends_with("isn't available.\nNothing is available with the locked picks.\n")
}

test "a blocked click, or a lock on an unknown row, draws nothing" {
  expect run(["lock=System", "System=Windows", "Format=deb"]) == (1, "")
  expect run(["lock=Color"]) == (1, "")
}

test "an item opens in its turn among the other arguments" {
  expect run(["System=Linux", "item=app.dmg"])
    == run(["System=macOS", "Processor=arm64", "Format=dmg"])
  (code, page) = run(["item=app-x64.deb", "Processor=arm64"])
  expect code == 0
  expect page.ends_with("Download app-arm64.deb\n")
}

test "a sold-out item opens, with alternatives" {
  (code, page) = run(["item=app-win-arm64.zip"])
  expect code == 0
  expect page.lines().last_items(4) == [
    "Sorry, app-win-arm64.zip isn't available.",
    "  Try app-win-x64.zip, which gives up arm64",
    "  Try app-linux-x64.zip, which gives up Windows and arm64",
    "  Try app-linux-riscv64.zip, which gives up Windows and arm64",
  ]
}

test "an item that's unknown or blocked draws nothing" {
  expect run(["item=App.dmg"]) == (1, "")
  expect run(["lock=System", "System=Linux", "item=app.dmg"]) == (1, "")
}
