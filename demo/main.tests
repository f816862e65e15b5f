import system { FakeLog, FakeStdout }

test "the demo keeps sampling, discards its warm-up and stops" {
  var stdout = FakeStdout.new()
  code = with Console = edit stdout, Log = FakeLog.new() { main() }
  expect code == 0
  output = stdout.out.utf8_lossy()
  expect [": keep_sampling\n", ": discard(", ": stop\n"].all(advice => output.contains(advice))
}
