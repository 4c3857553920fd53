import system { FakeEnv, FakeLog, FakeStdout }

fn run(take arguments: List<Text>) -> (u8, Text) {
  var stdout = FakeStdout.new()
  code = with Console = edit stdout, Log = FakeLog.new(), Env = FakeEnv { arguments } { main() }
  (code, stdout.out.utf8_lossy())
}

test "the page shows picks, automatic choices, repairs and the download" {
  (code, page) = run(["System=Windows", "Format=zip"])
  expect code == 0
  expect page == """
    System
      ( ) Linux
      ( ) macOS    changes Format to dmg
      (*) Windows
    Processor
      (=) x64
      ( ) arm64    unavailable
      ( ) riscv64  changes System to Linux
    Format
      ( ) deb      changes System to Linux
      ( ) dmg      changes System to macOS
      (*) zip
    Download app-win-x64.zip

    """
}

test "a click that's misspelled draws nothing" {
  expect run(["Linux"]) == (2, "")
  expect run(["System=BeOS"]) == (1, "")
}
