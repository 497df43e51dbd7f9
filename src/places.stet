// Says where in the register's file a mistake is. The file may not be JSON at all, so this follows
// just its quotes, brackets and commas.
import json
import ./mistakes { Mistake }
import ./refusal
import ./register { Name }

const blank = ascii_set(" \t\r\n")

// A holding is as deep as a register goes: companies, a company, classes, a class, holders, itself.
const holding_depth = 6

// An object's field, a list's item or the whole file. The rest are offsets in `source`, and only a
// field has a name between `start` and `value`.
type Part { source: [u8], start: Int, value: Int, end: Int }

// The offset just past the string that opens at `start`.
fn string_end(source: [u8], start: Int) -> Int {
  var at = start + 1
  while at < source.size {
    if source[at] == '"' { return at + 1 }
    at += if source[at] == '\\' { 2 } else { 1 }
  }

  source.size
}

fn string_at(source: [u8], start: Int) -> Text? {
  json.unquote(source[start..string_end(source, start)].utf8_lossy())
}

fn Part.between(source: [u8], from: Int, end: Int) -> Part {
  start = source.skip(from, blank)
  var value = start
  if source.get(start) == '"' {
    colon = source.skip(string_end(source, start), blank)
    if source.get(colon) == ':' { value = source.skip(colon + 1, blank) }
  }

  Part { source, start, value, end }
}

fn Part.whole(source: [u8]) -> Part {
  byte_order_mark = "\u{feff}"
  from = if source.starts_with(byte_order_mark) { byte_order_mark.size } else { 0 }
  Part.between(source, from, source.size)
}

fn Part.name(self) -> Text? {
  if @start < @value { string_at(@source, @start) } else { none }
}

fn Part.text(self) -> Text? { string_at(@source, @value) }

// An object's fields, or a list's items.
fn Part.parts(self) -> List<Part> {
  var parts = List<Part>(), from = @value + 1, at = from, depth = 0
  if @source.get(@value) is not some('{' | '[') { return parts }
  while at < @source.size {
    match @source[at] {
      '"' => at = string_end(@source, at) - 1
      '{' | '[' => depth += 1
      '}' | ']' if depth == 0 => break
      '}' | ']' => depth -= 1
      // A number that's mistyped as 1,000 stays in its field.
      ',' if depth == 0 and @source.get(at + 1) is not some('0'..='9') => {
        parts.push(Part.between(@source, from, at))
        from = at + 1
      }
      else => {}
    }

    at += 1
  }

  parts.push(Part.between(@source, from, at))
  parts
}

fn Part.field(self, name: Str) -> Part? { @parts().first_where(part => part.name() == name) }

// The parts that `offset` is in, from the outside in.
fn parts_around(source: [u8], offset: Int) -> List<Part> {
  var around = List<Part>(), part = Part.whole(source)
  while part.value < offset and around.size < holding_depth {
    part = part.parts().first_where(inner => offset <= inner.end) else break
    around.push(part)
  }

  around
}

// The company or the deal that these parts lead to, if its name or its date can be read.
fn owner_of(around: [Part]) -> Text? {
  [list, entry, ..] = around else return none
  match try list.name() {
    "companies" => try Name.of(try entry.field("name")?.text())
    "deals" => "the deal on {try Name.of(try entry.field("date")?.text())}"
    else => none
  }
}

fn holder_of(around: [Part]) -> Text? {
  names = around.map(part => part.name() else "")
  if names is not (["companies", _, "classes", _, "holders", _] | ["deals", _, "bought", _]) {
    return none
  }

  holder = try around.last()?.name()
  if Name.of(holder) is none { json.quote(holder) } else { holder }
}

fn line_at(source: [u8], offset: Int) -> Int { 1 + source[..offset].count(byte => byte == '\n') }

// `path` is like companies[2].classes[0].issued, or is empty. It's shown only as far as no name can
// stand for it.
fn describe(source: [u8], offset: Int, path: Str, reason: Str) -> Text {
  around = parts_around(source, offset)
  var place = "line {line_at(source, offset)}: ", field = path
  if owner_of(around) is some(owner) {
    place += "{owner}: "
    field = path.cut('.').1 else ""
  }

  if holder_of(around) is some(holder) {
    place += "the holder {holder}: "
  } else if not field.is_empty() {
    place += "\"{field}\": "
  }

  place + reason
}

// The refusal for an error from reading `source`.
pub fn explain(source: [u8], malformed: json.Error) -> Text {
  var offset: Int = malformed.offset else source.find_invalid_utf8() else return "{malformed}"

  // The reasons for a syntax error and for an unknown field have the line in them already.
  var reason = malformed.reason.unquoted().replace("line {line_at(source, offset)}, ", "")
  is_unknown = reason.starts_with("line ")
  if is_unknown and reason.cut_text(": ").1 is some(rest) { reason = rest }

  // The error's offset is that of a field's value, which may be on a later line than its name.
  if is_unknown or malformed.cause == :duplicate_name or reason.starts_with("its name ") {
    offset = parts_around(source, offset).last()?.start else offset
  }

  describe(source, offset, malformed.path, reason)
}

// The parts of the field `name`, if there is one.
fn Part.parts_of(self, name: Str) -> List<Part> { @field(name)?.parts() else [] }

// Looks in the order in which dates are read: the year's, the deals' and then the interim results'.
fn find_date(register: Part, written: Str) -> Int? {
  deal_dates = register.parts_of("deals").filter_map(deal => deal.field("date"))
  for date in register.parts_of("year") + deal_dates {
    if date.text() == written { return date.value }
  }

  interims = register.parts_of("companies").flat_map(company => company.parts_of("profit_to"))
  interims.first_where(interim => interim.name() == written)?.start
}

// The refusal for a date in `source` that can't be read.
pub fn explain_date(source: [u8], written: Str) -> Text {
  offset = find_date(Part.whole(source), written) else panic("a refused date is in the file")
  describe(source, offset, "", refusal.message(Mistake.not_a_date(written)))
}
