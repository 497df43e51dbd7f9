// Interprets the JSON library's errors. It tells some kinds apart only by their wording, and
// nothing outside this module depends on that. places.tests has a case of each kind.
import json
import ./outline

// `reason` gives no line. If a field's name is at fault, `offset` may still be that of its value.
pub data Fault { offset: Int, is_in_name: Bool, reason: Text }

// A syntax error reads "… has a syntax error at line 3, column 18".
fn without_syntax_line(reason: Str, line: Int) -> Text { reason.replace("line {line}, ", "") }

// An unknown field reads "line 3: yeer isn't allowed here". Returns what follows the line, or none
// for any other error.
fn unknown_field_reason(reason: Str) -> Str? {
  if not reason.starts_with("line ") { return none }
  reason.cut_text(": ").1 else reason
}

// A map's key that breaks its type's rules reads "its name can't be blank", say.
fn is_about_key(reason: Str) -> Bool { reason.starts_with("its name ") }

// Returns none if the error has no place in `source`.
pub fn Fault.of(failure: json.Error, source: [u8]) -> Fault? {
  offset = failure.offset else source.find_invalid_utf8() else return none
  reason = without_syntax_line(failure.reason.unquoted(), outline.line_at(source, offset))
  if unknown_field_reason(reason) is some(unknown) {
    return Fault { offset, is_in_name: true, reason: unknown }
  }

  Fault { offset, is_in_name: failure.cause == :duplicate_name or is_about_key(reason), reason }
}
