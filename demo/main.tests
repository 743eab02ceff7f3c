import system { FakeLog, FakeStdout }

test "the demo excludes two birds, uses the rest evenly and scores its matcher" {
  var stdout = FakeStdout.new()
  code = with Console = edit stdout, Log = FakeLog.new() { main() }
  expect code == 0
  out = stdout.out.utf8_lossy()
  expect out.contains("bittern (7 items, 1 source)")
    and out.contains("nightjar (6 items, 2 sources)")
  expect out.contains("classes: 60 to 60 uses each, 0 unused, evenness 1.000")
  expect out.ends_with("The matcher got 507 of 600 questions right.\n")
}
