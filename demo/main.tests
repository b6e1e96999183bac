import system { FakeLog, FakeStdout }

test "the search shows its first duplicate, and counts the rest" {
  var stdout = FakeStdout.new()
  code = with Console = edit stdout, Log = FakeLog.new() { main() }
  expect code == 0
  expect stdout.out.utf8_lossy() == """
    The first duplicate, beside layout 6:
      # # . v .    # # v . .
      # # . . .    # # . . .
      > . . . .    . . . . .
      . . . . .    > . . . .
      . . . . .    . . . . .
    They match after transpose and a shift by (0, 0).
    Found 255 layouts, and skipped 550 duplicates.

    """
}
