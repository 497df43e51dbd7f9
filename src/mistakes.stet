// Every reason to refuse a register. refusal.stet puts them into words.
import json

// The part of a register that a date is written in.
pub type DateField = year | deal | interim

pub type Mistake =
  // What can't be read
  | malformed(json.Error)
  | not_a_date(written: Text, field: DateField)
  // Companies and their holdings
  | listed_twice(company: Text)
  | unknown_parent(name: Text)
  | unknown_holder(company: Text, holder: Text)
  | class_listed_twice(company: Text, class: Text)
  | overheld(company: Text, class: Text)
  | no_profit_rights(company: Text)
  | too_many_rights(company: Text)
  | closed_loop(companies: List<Text>)
  // The year and its profits
  | needs_year(field: Text)
  | backward_year(first: Text, last: Text)
  | misdated_interim(company: Text, date: Text)
  | too_much_profit(company: Text)
  // Deals
  | deal_outside_year(date: Text)
  | unknown_in_deal(date: Text, name: Text)
  | unknown_class_in_deal(date: Text, company: Text, class: Text)
  | held_below_zero(company: Text, class: Text, holder: Text)
  | issued_below_zero(company: Text, class: Text)
  | too_many_shares(company: Text, class: Text)
  // Another mistake, and the first day on which it holds
  | at_opening(first: Text, mistake: Mistake)
  | in_period(first: Text, mistake: Mistake)
