// These tests run the real main on registers that can't be read.
import sim
import ./command { refusal_of_file }
import ./year_model { YearSketch }

// Mills's holders are on line 32.
fn with_holders(holders: [u8]) -> List<u8> {
  register = json.parse(
    `{"parent": "P", "companies": [{"name": "P", "profit": 0, "classes": [{"issued": 1000}]},`
      + `{"name": "Foods", "profit": 1000, "classes": [{"issued": 10, "holders": {"P": 7}}]},`
      + `{"name": "Mills", "profit": 1000, "classes": [{"issued": 10, "holders": {"?": 0}}]}]}`
  )
  json.pretty(register.json()).bytes.replace(`"?": 0`, holders)
}

test "a mistake among a company's holders gives the line, the company and the holder" {
  (holders, reason) =
    each((`"Foods": 6, "Foods": 1`, "appears twice"), (`"Foods": -6`, "must be at least 0"))
  expect refusal_of_file(with_holders(holders)) == "line 32: Mills: the holder Foods: {reason}"
}

// A field as it's written. `owner` is its company or deal, and `is_label` says if it names that.
data Field {
  name: Text,
  owner: Text?,
  is_label: Bool,
  is_holder: Bool,
  object: Int,
  start: Int,
  value: Int,
  end: Int,
}

// JSON with one field on each line, and where in it each field went.
type Layout { is_reversed: Bool, text: Text = "", fields: List<Field> = [] }

// `key` is the nearest field that `node` is in.
fn Layout.add(edit self, node: json.Node, key: Str, outer: Text?) {
  if node.as_list() is some(items) {
    @text += "["
    for item in items {
      if not @text.ends_with("[") { @text += ",\n" }
      @add(item, key, outer)
    }

    @text += "]"
    return
  }

  members = node.as_object() else return @text.add(node.json())
  label = if key == "companies" { "name" } else if key == "deals" { "date" } else { "" }
  prefix = if key == "deals" { "the deal on " } else { "" }
  owner = node.at(label).as_text().map(text => prefix + text) else outer
  object = @text.size
  @text += "\{"
  for member in if @is_reversed { members.list().reversed() } else { members.list() } {
    @text += if @text.ends_with("\{") { "\n" } else { ",\n" }
    start = @text.size
    @text += "{json.quote(member.name)}: "
    value = @text.size
    @add(member.value, member.name, owner)
    is_label = member.name == label
    is_holder = key == "holders" or key == "bought"
    end = @text.size
    @fields.push(Field { name: member.name, owner, is_label, is_holder, object, start, value, end })
  }

  @text += "}"
}

type Slip = repeated | unknown | missing | wrong_type | not_json | not_utf8

const required = ["parent", "companies", "profit", "classes", "issued", "first", "last", "company"]

test "any slip in any field gives its line, its company or deal, its holder and a reason" (
  sketch: YearSketch,
  is_reversed: Bool,
) {
  slip = each(Slip.all)
  var layout = Layout { is_reversed }
  document = json.parse(json.encode(sketch.register()))
  layout.add(document.root(), "", none)
  fields = layout.fields.filter(field => match slip {
    :missing => field.is_label or required.has(field.name)
    :unknown => not field.is_holder and not year_model.calendar.has(field.name)
    else => true
  })

  field = sim.one_of(fields)
  text = layout.text
  before = text[..field.start]
  name = text[field.start..field.value]
  after = text[field.end..]
  (pieces, at, reason): (List<[u8]>, Int, Str) = match slip {
    :repeated => ([text[..field.end], ", ", text[field.start..]], field.end, "appears twice")
    :unknown => ([before, `"colour": 1, `, text[field.start..]], field.start, "isn't allowed")
    :missing if after.starts_with(",") => ([before, after[1..]], field.object, "is needed")
    :missing => ([before.trim_suffix(",\n"), after], field.object, "is needed")
    :wrong_type => ([before, name, "true", after], field.start, "must be a")
    :not_json => ([before, name, "six", after], field.start, "syntax error")
    :not_utf8 => ([before, name, ['"', 0xe9, '"'], after], field.start, "UTF-8")
  }

  var expected = "line {text[..at].count("\n") + 1}: "
  is_named = not field.is_label or slip is :repeated | :unknown
  if is_named and field.owner is some(owner) { expected += "{owner}: " }
  if field.is_holder { expected += "the holder {field.name}: " }
  message = refusal_of_file(concat(pieces))
  expect message.starts_with(expected) and message.contains(reason)
  expect message.count("line ") == 1 and message.contains("the holder") == field.is_holder
}

test "a holder is named however it's written, on the line of the name or value at fault" {
  (holders, start) = each(
    ("\"Foods\": 6,\r\n\"\\u0046oods\":\r\n1", "line 33: Mills: the holder Foods: appears twice"),
    ("\"Foods\":\n-6", "line 33: Mills: the holder Foods: must be at least 0"),
    ("\" \":\n6", `line 32: Mills: the holder " ": its name can't be blank`),
    (`"A.\"]}, B\\": 1.5`, `line 32: Mills: the holder A."]}, B\: must be a whole number`),
    (`"P": six`, "line 32: Mills: the holder P: must be JSON, but has a syntax error at column 18"),
    (`"Foods": 1,000`, "line 32: Mills: the holder Foods: must be JSON"),
    (`"P": 1, Foods: 1`, "line 32: Mills: must be JSON"),
  )
  expect refusal_of_file(concat([each("", "\u{feff}"), with_holders(holders)])).starts_with(start)
}

test "the field is given too, with its position where no name can be read" {
  (source, message) = each(
    (`{"companies": [{"classes": [{}], "name": "A"}]}`, `A: "classes[0].issued": is needed`),
    (`{"companies": [{"name": " "}]}`, `"companies[0].name": can't be blank`),
    (`{"deals": [{"date": 20260101}]}`, `"deals[0].date": must be a string`),
    (`{"yeer": 1}`, `"yeer": yeer isn't allowed here. Did you mean year?`),
    ("", "must be JSON, but is empty"),
  )
  expect refusal_of_file(source) == "line 1: {message}"
}

const scraps = ["\{", "}", "[", "]", ",", ":", `"`, `\`, `"companies":`, `"name":`, "1", "\n"]

test "a file of any brackets and quotes is refused with a line" (picks: List<u8>) {
  source = picks.map(pick => scraps[Int(pick) % scraps.size]).join("")
  expect refusal_of_file(source).starts_with("line ")
}

test "a date that can't be read gives its line too" {
  register = [
    `{"parent": "P", "companies": [{"name": "P", "profit": 0, "classes": [{"issued": 1}],`,
    `  "profit_to": {"2026-06-30": 0}}],`,
    `"year": {"first": "2026-01-01",`,
    `  "last": "2026-12-31"},`,
    `"deals": [{"company": "P", "date": "2026-04-01"},`,
    `  {"company": "P", "date": "2026-05-01"}]}`,
  ].join("\n")
  (date, place) = each(
    ("2026-06-30", "line 2: P"),
    ("2026-01-01", "line 3"),
    ("2026-12-31", "line 4"),
    ("2026-05-01", "line 6: the deal on 1/5/26"),
  )
  expect refusal_of_file(register.replace(date, each("1/5/26", `1\/5\/26`)))
    == "{place}: \"1/5/26\" isn't a real date in the form YYYY-MM-DD"
}

test "an interim date that isn't real names its own company, and not the first with interims" {
  register = [
    `{"parent": "P", "year": {"first": "2026-01-01", "last": "2026-12-31"}, "companies": [`,
    `{"name": "P", "profit": 0, "classes": [{"issued": 1}]},`,
    `{"name": "Foods", "profit": 9, "profit_to": {"2026-06-30": 5}, "classes": [{"issued": 1}]},`,
    `{"name": "Mills", "profit": 9, "profit_to": {"2026-06-31": 5}, "classes": [{"issued": 1}]}]}`,
  ].join("\n")
  expect refusal_of_file(register)
    == `line 4: Mills: "2026-06-31" isn't a real date in the form YYYY-MM-DD`
}

test "a bad date that's written several times is given in the year, or else in the first deal" {
  register = [
    `{"parent": "P", "companies": [{"name": "P", "profit": 0, "classes": [{"issued": 1}],`,
    `  "profit_to": {"soon": 0}}],`,
    `"deals": [{"company": "P", "date": "soon"},`,
    `  {"company": "P", "date": "soon"}],`,
    `"year": {"last": "DATE",`,
    `  "first": "DATE"}}`,
  ].join("\n")
  (date, place) = each(("soon", "line 5"), ("2026-01-01", "line 3: the deal on soon"))
  expect refusal_of_file(register.replace("DATE", date))
    == "{place}: \"soon\" isn't a real date in the form YYYY-MM-DD"
}
