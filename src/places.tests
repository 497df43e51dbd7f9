// These tests run the real main on registers that can't be read.
import json
import system { FakeDisk, FakeEnv, FakeLog, FakeStdout }
import ./main

with Env = FakeEnv.new(),
  Fs, Disk = FakeDisk.new(),
  Log = FakeLog.new(),
  Stdout, Console = FakeStdout.new()

fn refusal_of(source: [u8]) -> Text {
  Fs.files["in"] = source
  Env.arguments = ["in"]
  expect main.main() == 1 and Stdout.out.is_empty() and Log.lines.size == 1
  Log.lines[0].trim_prefix("crosshold: ")
}

// Mills's holders are on line 32.
fn with_holders(holders: [u8]) -> List<u8> {
  register = json.parse(
    `{"parent": "P", "companies": [{"name": "P", "profit": 0, "classes": [{"issued": 1000}]},`
      + `{"name": "Foods", "profit": 1000, "classes": [{"issued": 10, "holders": {"P": 7}}]},`
      + `{"name": "Mills", "profit": 1000, "classes": [{"issued": 10, "holders": {"?": 0}}]}]}`
  )
  json.pretty(register.json()).bytes.replace(`"?": 0`, holders)
}

test "a mistake among a company's holders gives the line, the company and the holder" {
  (holders, reason) =
    each((`"Foods": 6, "Foods": 1`, "appears twice"), (`"Foods": -6`, "must be at least 0"))
  expect refusal_of(with_holders(holders)) == "line 32: Mills: the holder Foods: {reason}"
}
