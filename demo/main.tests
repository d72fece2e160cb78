import system { FakeEnv, FakeLog, FakeStdout }

fn run(args: List<Text>) -> (u8, Text) {
  var stdout = FakeStdout.new(), env = FakeEnv.new()
  env.arguments = args
  code = with Console = edit stdout, Log = FakeLog.new(), Env = edit env { main() }
  (code, stdout.out.utf8_lossy())
}

test "the demo names the redundant factor, and gives errors" {
  (code, printed) = run(["203"])
  expect code == 0 and printed.starts_with("203 rows accepted, 0 rejected\n")
  expect printed.count("is redundant") == 1 and printed.contains("outside_fahrenheit is redundant")
  expect printed.count("±") == 12 + 3
}

test "the demo gives no errors from three rows" {
  (code, printed) = run(["3"])
  expect code == 0 and not printed.contains("±")
}

test "the demo needs a count" { expect run([each("-1", "many")]) == (2, "") }
