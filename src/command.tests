// Runs the real main, and the real Python module, on a simulated disk, for the other tests.
import json
import system { FakeDisk, FakeEnv, FakeLog, FakeStdout }
import ./main
import ./register { Register }

pub data Outcome { exit_code: u8, output: Text = "", messages: List<Text> = [] }

// Runs the command on a file named "in", which is missing if there's no `source`.
pub fn run(source: [u8]?, options: Str = "", loses_output: Bool = false) -> Outcome {
  with Env = FakeEnv.new(),
      Fs, Disk = FakeDisk.new(),
      Log = FakeLog.new(),
      Stdout, Console = FakeStdout.new() {
    if source is some(contents) { Fs.files["in"] = contents }
    Env.arguments = "{options} in".words().map(word => Text(word))
    Stdout.lost = loses_output
    exit_code = main.main()
    output = Stdout.out.utf8() else panic("the output is UTF-8")
    Outcome { exit_code, output, messages: Log.lines }
  }
}

// Expects a report and no message.
pub fn report_on_file(source: [u8], options: Str = "") -> Text {
  outcome = run(source, options)
  expect outcome.exit_code == 0 and outcome.messages.is_empty()
  outcome.output
}

pub fn report_on(register: Register, options: Str = "") -> Text {
  report_on_file(json.encode(register), options)
}

// Expects a refusal and no report, and returns its one message, without the program's name.
pub fn refusal_of_file(source: [u8], options: Str = "") -> Text {
  outcome = run(source, options)
  expect outcome.exit_code == 1 and outcome.output.is_empty() and outcome.messages.size == 1
  outcome.messages[0].strip_prefix("crosshold: ") else panic("a message names the program")
}

pub fn refusal_of(register: Register, options: Str = "") -> Text {
  refusal_of_file(json.encode(register), options)
}
