// Finds the fields and items in JSON text. A refused file may not be JSON at all, so this follows
// just its quotes, brackets and commas.
import json

const blank = ascii_set(" \t\r\n")

// An object's field, a list's item or the whole file. The rest are offsets in `source`, and only a
// field has a name between `start` and `value`.
pub type Entry { source: [u8], pub readonly start: Int, pub readonly value: Int, end: Int }

// The offset just past the string that opens at `start`.
fn string_end(source: [u8], start: Int) -> Int {
  var at = start + 1
  while at < source.size {
    if source[at] == '"' { return at + 1 }
    at += if source[at] == '\\' { 2 } else { 1 }
  }

  source.size
}

fn string_at(source: [u8], start: Int) -> Text? {
  json.unquote(source[start..string_end(source, start)].utf8_lossy())
}

fn Entry.between(source: [u8], from: Int, end: Int) -> Entry {
  start = source.skip(from, blank)
  var value = start
  if source.get(start) == '"' {
    colon = source.skip(string_end(source, start), blank)
    if source.get(colon) == ':' { value = source.skip(colon + 1, blank) }
  }

  Entry { source, start, value, end }
}

pub fn Entry.whole(source: [u8]) -> Entry {
  byte_order_mark = "\u{feff}"
  from = if source.starts_with(byte_order_mark) { byte_order_mark.size } else { 0 }
  Entry.between(source, from, source.size)
}

pub fn Entry.name(self) -> Text? {
  if @start < @value { string_at(@source, @start) } else { none }
}

pub fn Entry.text(self) -> Text? { string_at(@source, @value) }

// An object's fields, or a list's items.
fn Entry.entries(self) -> List<Entry> {
  var entries = List<Entry>(), from = @value + 1, at = from, depth = 0
  if @source.get(@value) is not some('{' | '[') { return entries }
  while at < @source.size {
    match @source[at] {
      '"' => at = string_end(@source, at) - 1
      '{' | '[' => depth += 1
      '}' | ']' if depth == 0 => break
      '}' | ']' => depth -= 1
      // A number that's mistyped as 1,000 stays in its field.
      ',' if depth == 0 and @source.get(at + 1) is not some('0'..='9') => {
        entries.push(Entry.between(@source, from, at))
        from = at + 1
      }
      else => {}
    }

    at += 1
  }

  entries.push(Entry.between(@source, from, at))
  entries
}

pub fn Entry.field(self, name: Str) -> Entry? {
  @entries().first_where(entry => entry.name() == name)
}

// The entries of the field `name`, if there is one.
pub fn Entry.entries_of(self, name: Str) -> List<Entry> { @field(name)?.entries() else [] }

// The entries that `offset` is in, from the outside in.
pub fn entries_around(source: [u8], offset: Int, max_depth: Int) -> List<Entry> {
  var around = List<Entry>(), entry = Entry.whole(source)
  while entry.value < offset and around.size < max_depth {
    entry = entry.entries().first_where(inner => offset <= inner.end) else break
    around.push(entry)
  }

  around
}

pub fn line_at(source: [u8], offset: Int) -> Int {
  1 + source[..offset].count(byte => byte == '\n')
}
