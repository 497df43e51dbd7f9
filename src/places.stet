// Finds which line, company, deal and holder a mistake in the register's file belongs to.
import json
import ./mistakes { DateField }
import ./outline { Entry }
import ./register { Name }

// A holding is as deep as a register goes: companies, a company, classes, a class, holders, itself.
const holding_depth = 6

pub type Owner = company(name: Text) | deal(date: Text)

// `holder` is as it's written, and may not be a valid name.
pub data Place { line: Int, owner: Owner?, holder: Text? }

// The company or the deal that these entries lead to, if its name or its date can be read.
fn owner_of(around: [Entry]) -> Owner? {
  [list, entry, ..] = around else return none
  match try list.name() {
    "companies" => :company(try Name.of(try entry.field("name")?.text()))
    "deals" => :deal(try Name.of(try entry.field("date")?.text()))
    else => none
  }
}

fn holder_of(around: [Entry]) -> Text? {
  names = around.map(entry => entry.name() else "")
  if names is not (["companies", _, "classes", _, "holders", _] | ["deals", _, "bought", _]) {
    return none
  }

  around.last()?.name()
}

pub fn Place.at(source: [u8], offset: Int) -> Place {
  around = outline.entries_around(source, offset, holding_depth)
  Place {
    line: outline.line_at(source, offset),
    owner: owner_of(around),
    holder: holder_of(around),
  }
}

// The place of the name of the field at `offset`, which may be on an earlier line than its value.
pub fn Place.of_name(source: [u8], offset: Int) -> Place {
  around = outline.entries_around(source, offset, holding_depth)
  Place.at(source, around.last()?.start else offset)
}

// The offset of the first date in such a field that's written this way.
fn find_date(register: Entry, written: Str, field: DateField) -> Int? {
  match field {
    :year => register.entries_of("year").first_where(date => date.text() == written)?.value
    :deal => {
      dates = register.entries_of("deals").filter_map(deal => deal.field("date"))
      dates.first_where(date => date.text() == written)?.value
    }
    :interim => {
      interims = register.entries_of("companies").flat_map(each => each.entries_of("profit_to"))
      interims.first_where(interim => interim.name() == written)?.start
    }
  }
}

pub fn Place.of_date(source: [u8], written: Str, field: DateField) -> Place {
  offset =
    find_date(Entry.whole(source), written, field) else panic("a refused date is in the file")
  Place.at(source, offset)
}
