// These tests run the real main with --thousands.
import system { FakeDisk, FakeEnv, FakeLog, FakeStdout }
import ./main
import ./samples { example }

with Env = FakeEnv.new(),
  Fs, Disk = FakeDisk.new(),
  Log = FakeLog.new(),
  Stdout, Console = FakeStdout.new()

fn output_of(options: Str, source: [u8]) -> Text {
  Fs.files["in"] = source
  Env.arguments = "{options} in".words().map(word => Text(word))
  Stdout.out = []
  expect main.main() == 0 and Log.lines.is_empty()
  Stdout.out.utf8_lossy()
}

test "the examples' reports in thousands" {
  name = each("one_loop", "ties", "large_and_small", "late_takeover")
  expect output_of("--thousands", example("{name}.json")).bytes == example("{name}.thousands.txt")
}

test "without the option, amounts are in cents" {
  expect output_of("", example("one_loop.json")).bytes == example("one_loop.txt")
}

test "the option works with --causes, in either order" {
  options = each("--causes 1 --thousands", "--thousands --causes 1")
  expect output_of(options, example("long_chain.json")).bytes == example("long_chain.thousands.txt")
}
