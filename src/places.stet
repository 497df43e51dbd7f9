// Says where in the register's file a mistake is.
import json
import ./mistakes { Mistake }
import ./outline { Entry }
import ./refusal
import ./register { Name }

// A holding is as deep as a register goes: companies, a company, classes, a class, holders, itself.
const holding_depth = 6

// The company or the deal that these entries lead to, if its name or its date can be read.
fn owner_of(around: [Entry]) -> Text? {
  [list, entry, ..] = around else return none
  match try list.name() {
    "companies" => try Name.of(try entry.field("name")?.text())
    "deals" => "the deal on {try Name.of(try entry.field("date")?.text())}"
    else => none
  }
}

fn holder_of(around: [Entry]) -> Text? {
  names = around.map(entry => entry.name() else "")
  if names is not (["companies", _, "classes", _, "holders", _] | ["deals", _, "bought", _]) {
    return none
  }

  holder = try around.last()?.name()
  if Name.of(holder) is none { json.quote(holder) } else { holder }
}

// `path` is like companies[2].classes[0].issued, or is empty. It's shown only as far as no name can
// stand for it.
fn describe(source: [u8], offset: Int, path: Str, reason: Str) -> Text {
  around = outline.entries_around(source, offset, holding_depth)
  var place = "line {outline.line_at(source, offset)}: ", field = path
  if owner_of(around) is some(owner) {
    place += "{owner}: "
    field = path.cut('.').1 else ""
  }

  if holder_of(around) is some(holder) {
    place += "the holder {holder}: "
  } else if not field.is_empty() {
    place += "\"{field}\": "
  }

  place + reason
}

// The refusal for an error from reading `source`.
pub fn explain(source: [u8], malformed: json.Error) -> Text {
  var offset: Int = malformed.offset else source.find_invalid_utf8() else return "{malformed}"

  // The reasons for a syntax error and for an unknown field have the line in them already.
  var reason = malformed.reason.unquoted().replace("line {outline.line_at(source, offset)}, ", "")
  is_unknown = reason.starts_with("line ")
  if is_unknown and reason.cut_text(": ").1 is some(rest) { reason = rest }

  // The error's offset is that of a field's value, which may be on a later line than its name.
  if is_unknown or malformed.cause == :duplicate_name or reason.starts_with("its name ") {
    offset = outline.entries_around(source, offset, holding_depth).last()?.start else offset
  }

  describe(source, offset, malformed.path, reason)
}

// Looks in the order in which dates are read: the year's, the deals' and then the interim results'.
fn find_date(register: Entry, written: Str) -> Int? {
  deal_dates = register.entries_of("deals").filter_map(deal => deal.field("date"))
  for date in register.entries_of("year") + deal_dates {
    if date.text() == written { return date.value }
  }

  interims = register.entries_of("companies").flat_map(company => company.entries_of("profit_to"))
  interims.first_where(interim => interim.name() == written)?.start
}

// The refusal for a date in `source` that can't be read.
pub fn explain_date(source: [u8], written: Str) -> Text {
  offset = find_date(Entry.whole(source), written) else panic("a refused date is in the file")
  describe(source, offset, "", refusal.message(Mistake.not_a_date(written)))
}
