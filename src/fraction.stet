// Exact fractions of any size. The claims compare fractions by cross-multiplying them.
import big { Integer }

// A fraction is kept in lowest terms, so `==` compares values.
pub type Fraction { numerator: Integer, denominator: Integer }
  claim @denominator.value() > 0

pub Fraction is Equal

pub spec fn Fraction.top(self) -> Int { @numerator.value() }

pub spec fn Fraction.bottom(self) -> Int {
  claim result > 0

  @denominator.value()
}

pub spec fn Fraction.equals(self, top: Int, bottom: Int) -> Bool {
  @top() * bottom == top * @bottom()
}

// A denominator of any size, over which several fractions can be added as whole numbers.
pub spec data Common { denominator: Int }

pub spec fn Fraction.over(self, common: Common) -> Int { @top() * common.denominator / @bottom() }

pub spec fn Fraction.fits(self, common: Common) -> Bool {
  common.denominator > 0 and @equals(@over(common), common.denominator)
}

pub spec fn Fraction.is_sum(self, a: Fraction, b: Fraction) -> Bool {
  @equals(a.top() * b.bottom() + b.top() * a.bottom(), a.bottom() * b.bottom())
}

pub spec fn Fraction.is_product(self, a: Fraction, b: Fraction) -> Bool {
  @equals(a.top() * b.top(), a.bottom() * b.bottom())
}

fn divide_exactly(dividend: Integer, divisor: Integer) -> Integer {
  claim result.value() * divisor.value() == dividend.value()

  division = dividend.div_rem_floor(divisor) else panic("a common divisor isn't zero")
  if division.remainder.sign() != 0 { panic("a common divisor leaves no remainder") }
  division.quotient
}

// Long fractions spend nearly all of their time here, and twice the digits take four times as long.
// So `add` and `mul` cancel factors before they multiply.
fn common_factor(a: Integer, b: Integer) -> Integer { a.magnitude.gcd(b.magnitude).to_integer() }

fn in_lowest_terms(numerator: Integer, denominator: Integer) -> Fraction {
  proved require denominator.value() > 0
  claim result.top() * denominator.value() == numerator.value() * result.bottom()

  common = common_factor(numerator, denominator)
  Fraction {
    numerator: divide_exactly(numerator, common),
    denominator: divide_exactly(denominator, common),
  }
}

pub fn Fraction.of_integers(numerator: Integer, denominator: Integer) -> Fraction {
  require denominator.sign() > 0

  in_lowest_terms(numerator, denominator)
}

pub fn Fraction.new(numerator: Int, denominator: Int = 1) -> Fraction {
  require denominator > 0
  claim result.top() * denominator == numerator * result.bottom()

  in_lowest_terms(Integer.from_int(numerator), Integer.from_int(denominator))
}

pub fn Fraction.add(self, other: Fraction) -> Fraction {
  claim result.is_sum(self, other)

  // Only a factor that both denominators have can cancel from the sum.
  common = common_factor(@denominator, other.denominator)
  own_rest = divide_exactly(@denominator, common)
  other_rest = divide_exactly(other.denominator, common)
  sum = in_lowest_terms(@numerator.mul(other_rest).add(other.numerator.mul(own_rest)), common)
  Fraction { ..sum, denominator: sum.denominator.mul(own_rest).mul(other_rest) }
}

pub fn Fraction.sub(self, other: Fraction) -> Fraction {
  claim result.top() * (@bottom() * other.bottom())
    == (@top() * other.bottom() - other.top() * @bottom()) * result.bottom()

  @add(Fraction { ..other, numerator: other.numerator.neg() })
}

pub fn Fraction.mul(self, other: Fraction) -> Fraction {
  claim result.is_product(self, other)

  // Each numerator can only cancel against the other's denominator.
  first = in_lowest_terms(@numerator, other.denominator)
  second = in_lowest_terms(other.numerator, @denominator)
  Fraction {
    numerator: first.numerator.mul(second.numerator),
    denominator: first.denominator.mul(second.denominator),
  }
}

pub fn Fraction.div(self, divisor: Fraction) -> Fraction {
  require divisor.sign() > 0
  claim result.top() * (@bottom() * divisor.top()) == @top() * divisor.bottom() * result.bottom()

  @mul(Fraction { numerator: divisor.denominator, denominator: divisor.numerator })
}

pub fn Fraction.sign(self) -> Int { @numerator.sign() }

pub fn Fraction.is_zero(self) -> Bool { @numerator.is_zero() }

pub fn Fraction.is_above(self, other: Fraction) -> Bool {
  claim result == (@top() * other.bottom() > other.top() * @bottom())

  @numerator.mul(other.denominator).compare(other.numerator.mul(@denominator)) > 0
}

// Whether the fraction is from 0 to 1.
pub fn Fraction.is_proportion(self) -> Bool {
  claim result == (0 <= @top() <= @bottom())

  @numerator.compare(Integer.from_int(0)) >= 0 and @numerator.compare(@denominator) <= 0
}

// The whole number that's nearest to this fraction of `amount`. A tie goes to the even one.
pub fn Fraction.rounded_part_of(self, amount: Int) -> Integer {
  claim big.is_rounded_quotient(result.value(), @top() * amount, @bottom(), :half_even)

  @numerator.mul_int(amount).div_rounded(@denominator, :half_even)
    else panic("a denominator isn't zero")
}

pub fn Fraction.roughly(self) -> F64 {
  require @is_proportion()

  @numerator.divide_to_float(@denominator) else panic("a proportion fits in a float")
}

pub Fraction is Shown {
  fn text(self) -> Text {
    if @denominator.to_int() == 1 { "{@numerator}" } else { "{@numerator}/{@denominator}" }
  }
}

// These lemmas carry the claims above over to fractions that aren't in lowest terms.
pub proof fn also_equals(value: Fraction, top: Int, bottom: Int, new_top: Int, new_bottom: Int) {
  require bottom > 0, value.equals(top, bottom), top * new_bottom == new_top * bottom
  claim value.equals(new_top, new_bottom)
}

pub proof fn product_equals(
  product: Fraction,
  a: Fraction,
  b: Fraction,
  a_top: Int,
  a_bottom: Int,
  b_top: Int,
  b_bottom: Int,
) {
  require product.is_product(a, b), a.equals(a_top, a_bottom), b.equals(b_top, b_bottom)
  claim product.equals(a_top * b_top, a_bottom * b_bottom)

  also_equals(
    product,
    a.top() * b.top(),
    a.bottom() * b.bottom(),
    a_top * b_top,
    a_bottom * b_bottom,
  )
}

pub proof fn same_value(value: Fraction, top: Int, bottom: Int, scaled_top: Int, scale: Int) {
  require bottom > 0, value.equals(top, bottom), value.equals(scaled_top, scale * bottom)
  claim scale * top == scaled_top
}

pub proof fn difference_fits(difference: Fraction, a: Fraction, b: Fraction) {
  require difference.equals(a.top() * b.bottom() - b.top() * a.bottom(), a.bottom() * b.bottom())
  claim every common: Common {
    if a.fits(common) and b.fits(common) {
      difference.fits(common) and difference.over(common) == a.over(common) - b.over(common)
    }
  } by {
    also_equals(
      difference,
      a.top() * b.bottom() - b.top() * a.bottom(),
      a.bottom() * b.bottom(),
      a.over(common) - b.over(common),
      common.denominator,
    )
  }
}
