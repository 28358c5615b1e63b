import system { FakeLog, FakeStdout }

test "the demo tells its three woods apart" {
  var stdout = FakeStdout.new()
  code = with Console = edit stdout, Log = FakeLog.new() { main() }
  expect code == 0
  woods = stdout.out.utf8_lossy().split_text("\n\n").map(wood => Text(wood))
  expect woods[0].contains("It could be chance.")
  expect woods[1].contains("It's clumped") and not woods[1].contains("It's spaced")
  expect woods[2].contains("It's spaced") and not woods[2].contains("It's clumped")
}
