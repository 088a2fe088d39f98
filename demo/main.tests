import system { FakeLog, FakeStdout }

test "the menu shifts its letters, refuses one command and gives up d" {
  var stdout = FakeStdout.new()
  code = with Console = edit stdout, Log = FakeLog.new() { main() }
  printed = stdout.out.utf8_lossy()
  expect code == 0
  expect printed.contains(
    "add as\n  lock moves from l to o\n  all moves from a to l\n  as gets a\n"
  )
  expect printed.contains("add sell\n  refused, with 3 places for 4 items: sell, see, all, as\n")
  expect printed.ends_with("a: as\ne: see\ni: edit\nl: all\no: lock\ns: save\n")
}
