import system { FakeLog, FakeStdout }

// Nineteen guests share. They save 18 copies of 160 pages of software, and all but one of their
// 19 * 63 free pages, which is 4076 pages. The update ends up needing one more copy of 40 pages.
test "the demo saves what it should" {
  var stdout = FakeStdout.new()
  code = with Console = edit stdout, Log = FakeLog.new() { main() }
  expect code == 0
  expect stdout.out.utf8_lossy().lines() == [
    "pass 1: 0 of 20480 KiB saved, 0 merges undone",
    "pass 2: 16304 of 20480 KiB saved, 0 merges undone",
    "ten guests update 40 pages: 14704 of 20480 KiB saved, 400 merges undone",
    "pass 3: 14704 of 20480 KiB saved, 400 merges undone",
    "pass 4: 16144 of 20480 KiB saved, 400 merges undone",
  ]
}
