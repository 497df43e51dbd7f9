// Puts a mistake into words.
import ./mistakes { Mistake }

pub fn message(mistake: Mistake) -> Text {
  match mistake {
    :listed_twice(company) => "{company} is listed twice"
    :unknown_parent(name) => "the parent, {name}, isn't a listed company"
    :unknown_holder(company, holder) =>
      "{company}: the holder {holder} isn't a listed company (leave outside shareholders out)"
    :class_listed_twice(company, class) => "{company}: two classes are named {class}"
    :overheld(company, class) => "{company}: holdings of its {class} shares are above 100%"
    :no_profit_rights(company) => "{company}: none of its shares has a right to profit"
    :too_many_rights(company) =>
      "{company}: its votes or its profit weights add up to more than {Int.max_value()}"
    :closed_loop(companies) => "a loop has no outside owner: {companies.join(", ")}"
    :needs_year(field) => "`{field}` needs a `year`"
    :not_a_date(written) => "\"{written}\" isn't a real date in the form YYYY-MM-DD"
    :backward_year(first, last) => "the year ends on {last}, before it begins on {first}"
    :misdated_interim(company, date) =>
      "{company}: its interim result for {date} has to be in the year, and before its last day"
    :too_much_profit(company) => "{company}: its profit in cents doesn't fit in 64 bits"
    :deal_outside_year(date) => "the deal on {date} is outside the year"
    :unknown_in_deal(date, name) => "the deal on {date} names {name}, which isn't a listed company"
    :unknown_class_in_deal(date, company, class) =>
      "the deal on {date} names {class} shares, which {company} doesn't have"
    :held_below_zero(company, class, holder) =>
      "{company}: {holder}'s holding of its {class} shares is below zero"
    :issued_below_zero(company, class) => "{company}: its issued {class} shares are below zero"
    :too_many_shares(company, class) =>
      "{company}: it has issued more than {Int.max_value()} {class} shares"
    :at_opening(first, inner) => "at the opening on {first}: {message(inner)}"
    :in_period(first, inner) => "in the period from {first}: {message(inner)}"
  }
}
