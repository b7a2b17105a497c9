import system { FakeLog, FakeStdout }

test "the first page has four different mugs, and the gift card is where it was pinned" {
  var stdout = FakeStdout.new()
  code = with Console = edit stdout, Log = FakeLog.new() { main() }
  expect code == 0
  printed = stdout.out.utf8_lossy()
  expect printed.lines()[..4] == [
    "0. white coffee mug (Acme, mugs) 0.98",
    "1. steel travel mug (Acme, travel) 0.88",
    "2. handmade stoneware mug (Clay, mugs) 0.84",
    "3. enamel camping mug (Dune, travel) 0.80",
  ]

  expect printed.contains("\n5. gift card") and not printed.contains("broken")
}
