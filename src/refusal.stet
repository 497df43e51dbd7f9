// Puts a mistake into words.
import json
import ./json_faults { Fault }
import ./mistakes { Mistake }
import ./places { Owner, Place }
import ./register { Name }

fn owner_label(owner: Owner) -> Text {
  match owner {
    :company(name) => name
    :deal(date) => "the deal on {date}"
  }
}

fn holder_label(holder: Str) -> Text {
  "the holder {if Name.of(holder) is none { json.quote(holder) } else { holder }}"
}

// `path` is like companies[2].classes[0].issued, or is empty. It's shown only as far as no name can
// stand for it.
fn place_label(place: Place, path: Str = "") -> Text {
  var label = "line {place.line}", field = path
  if place.owner is some(owner) {
    label += ": {owner_label(owner)}"
    field = path.cut('.').1 else ""
  }

  if place.holder is some(holder) { return "{label}: {holder_label(holder)}" }
  if field.is_empty() { label } else { "{label}: \"{field}\"" }
}

fn malformed_message(failure: json.Error, source: [u8]) -> Text {
  fault = Fault.of(failure, source) else return "{failure}"
  place = if fault.is_in_name {
    Place.of_name(source, fault.offset)
  } else {
    Place.at(source, fault.offset)
  }

  "{place_label(place, failure.path)}: {fault.reason}"
}

// `source` is the register's file.
pub fn message(mistake: Mistake, source: [u8]) -> Text {
  match mistake {
    :malformed(failure) => malformed_message(failure, source)
    :not_a_date(written, field) => {
      place = place_label(Place.of_date(source, written, field))
      "{place}: \"{written}\" isn't a real date in the form YYYY-MM-DD"
    }
    :listed_twice(company) => "{company} is listed twice"
    :unknown_parent(name) => "the parent, {name}, isn't a listed company"
    :unknown_holder(company, holder) =>
      "{company}: the holder {holder} isn't a listed company (leave outside shareholders out)"
    :class_listed_twice(company, class) => "{company}: two classes are named {class}"
    :overheld(company, class) => "{company}: holdings of its {class} shares are above 100%"
    :no_profit_rights(company) => "{company}: none of its shares has a right to profit"
    :too_many_rights(company) =>
      "{company}: its votes or its profit weights add up to more than {Int.max_value()}"
    :closed_loop(companies) => "a loop has no outside owner: {companies.join(", ")}"
    :needs_year(field) => "`{field}` needs a `year`"
    :backward_year(first, last) => "the year ends on {last}, before it begins on {first}"
    :misdated_interim(company, date) =>
      "{company}: its interim result for {date} has to be in the year, and before its last day"
    :too_much_profit(company) => "{company}: its profit in cents doesn't fit in 64 bits"
    :deal_outside_year(date) => "the deal on {date} is outside the year"
    :unknown_in_deal(date, name) => "the deal on {date} names {name}, which isn't a listed company"
    :unknown_class_in_deal(date, company, class) =>
      "the deal on {date} names {class} shares, which {company} doesn't have"
    :held_below_zero(company, class, holder) =>
      "{company}: {holder}'s holding of its {class} shares is below zero"
    :issued_below_zero(company, class) => "{company}: its issued {class} shares are below zero"
    :too_many_shares(company, class) =>
      "{company}: it has issued more than {Int.max_value()} {class} shares"
    :at_opening(first, inner) => "at the opening on {first}: {message(inner, source)}"
    :in_period(first, inner) => "in the period from {first}: {message(inner, source)}"
  }
}
