// The share register as the accountant wrote it, and the checks of its names and counts of shares.
// Dates, deals and loops are checked by their own modules.
import json { Json }
import unicode
import ./mistakes { Mistake }

pub type Money = Decimal(2)
pub type Count = Int where it >= 0

pub type Name = Text
  where not it.is_blank(), "can't be blank",
    not it.chars.any(c => c.is_unsafe_to_print()), "can't have control characters"

// Names match if they differ only in capitals, in white space at their ends, in the kind or amount
// of it between words, or in whether an accent is typed separately. Just then their keys are equal.
fn matching_key(name: Str) -> Text { unicode.name_key(unicode.words(name).join(" ")) }

// Outsiders have the shares that aren't in `holders`.
pub data ShareClass {
  name: Name = "ordinary",
  issued: Count,
  votes_per_share: Count = 1,
  profit_weight: Count = 1,
  holders: Map<Name, Count> = Map(),
}

// `profit_to` has interim results: the profit from the year's start through each date.
pub data Company {
  name: Name,
  profit: Money,
  profit_to: Map<Text, Money>? = none,
  classes: List<ShareClass>,
}

pub Company is Json { null_is_none = false }

// Dates are kept as they're written, so that a refusal can quote one that isn't real.
pub data Year { first: Text, last: Text }

// A sale is a negative `bought`, and a cancellation a negative `new_shares`.
pub data Deal {
  date: Text,
  company: Name,
  class: Name = "ordinary",
  bought: Map<Name, Int> = Map(),
  new_shares: Int = 0,
}

pub data Register {
  parent: Name,
  companies: List<Company>,
  year: Year? = none,
  deals: List<Deal>? = none,
}

pub Register is Json { null_is_none = false }

spec fn Company.all_votes(self) -> Int {
  @classes.sum(class => class.issued * class.votes_per_share)
}

spec fn Company.all_weights(self) -> Int {
  @classes.sum(class => class.issued * class.profit_weight)
}

spec fn Company.is_valid(self) -> Bool {
  @all_votes() <= Int.max_value()
    and 0 < @all_weights() <= Int.max_value()
    and every later, class in @classes {
      class.holders.values().sum() <= class.issued and every earlier in 0..later {
        matching_key(@classes[earlier].name) != matching_key(class.name)
      }
    }
}

spec fn Register.lists(self, name: Text) -> Bool {
  any company in @companies { company.name == name }
}

spec fn Register.lacks_year(self) -> Bool {
  @year is none
    and (@deals is not none or any company in @companies { company.profit_to is not none })
}

// Whether the register is sound, apart from its dates, its deals and its loops.
spec fn Register.is_valid(self) -> Bool {
  @lists(@parent) and not @lacks_year() and every later, company in @companies {
    company.is_valid()
      and (every earlier in 0..later {
        matching_key(@companies[earlier].name) != matching_key(company.name)
      })
      and every class in company.classes {
        every holder, _ in class.holders { @lists(holder) }
      }
  }
}

fn ShareClass.is_overheld(self) -> Bool {
  claim result == (@holders.values().sum() > @issued)

  @holders.values().sum(shares => i128(shares)) > @issued
}

// The total of one right over all of a company's shares.
fn Company.total_rights(self, per_share: fn(ShareClass) -> Count) -> Int {
  spec exact = @classes.sum(class => class.issued * per_share(class))
  claim if exact <= Int.max_value() { succeeds and result == exact } else { fails }

  var total = 0
  for class in @classes {
    rights = class.issued.checked_mul(per_share(class)) else fail Mistake.too_many_rights(@name)
    total = total.checked_add(rights) else fail Mistake.too_many_rights(@name)
  }

  total
}

fn Company.check(self, companies: Set<Text>) {
  claim succeeds
    == (@is_valid() and every class in @classes {
      every holder, _ in class.holders { companies.has(holder) }
    })

  var keys = Set<Text>()
  for at, class in @classes {
    invariant every key: Text {
      keys.has(key) == any earlier in 0..at { matching_key(@classes[earlier].name) == key }
    }

    invariant every later in 0..at {
      every earlier in 0..later {
        matching_key(@classes[earlier].name) != matching_key(@classes[later].name)
      }
    }

    if not keys.add(matching_key(class.name)) { fail Mistake.class_listed_twice(@name, class.name) }
    if class.is_overheld() { fail Mistake.overheld(@name, class.name) }
    for holder, _ in class.holders {
      if not companies.has(holder) { fail Mistake.unknown_holder(@name, holder) }
    }
  }

  _ = @total_rights(class => class.votes_per_share)
  if @total_rights(class => class.profit_weight) == 0 { fail Mistake.no_profit_rights(@name) }
}

pub fn Register.check(self) {
  claim succeeds == @is_valid()

  var keys = Set<Text>()
  for at, company in @companies {
    invariant every key: Text {
      keys.has(key) == any earlier in 0..at { matching_key(@companies[earlier].name) == key }
    }

    invariant every later in 0..at {
      every earlier in 0..later {
        matching_key(@companies[earlier].name) != matching_key(@companies[later].name)
      }
    }

    if not keys.add(matching_key(company.name)) { fail Mistake.listed_twice(company.name) }
  }

  // The parent and the holders need the exact spelling.
  names = Set.of(@companies.map(company => Text(company.name)))
  if not names.has(@parent) { fail Mistake.unknown_parent(@parent) }
  for company in @companies { company.check(names) }
  if @year is none and @deals is not none { fail Mistake.needs_year("deals") }
  if @year is none and @companies.any(company => company.profit_to is not none) {
    fail Mistake.needs_year("profit_to")
  }
}

pub fn Register.read(source: [u8]) -> Register {
  // Holdings above one hundred percent of any class are refused.
  claim if succeeds {
    every company in result.companies {
      every class in company.classes { class.holders.values().sum() <= class.issued }
    }
  }

  // No company is counted twice under matching names.
  claim if succeeds {
    every later, company in result.companies {
      every earlier in 0..later {
        matching_key(result.companies[earlier].name) != matching_key(company.name)
      }
    }
  }

  // Once the JSON is read, every valid register is accepted as it stands, and no other is.
  claim every json.decode_strict<Register>(_) returned decoded {
    if decoded.is_valid() { succeeds and identical(result, decoded) } else { fails }
  }

  register = json.decode_strict<Register>(source) catch e { fail Mistake.malformed(e) }
  register.check() catch mistake {
    year = register.year else fail mistake
    fail Mistake.at_opening(year.first, mistake)
  }

  register
}
