// Exact fractions of any size, for times, speeds and shares of a cycle.

import big
import ./gcd as divisors { gcd }
import ./integer { Integer, LowestTerms, lowest_terms, small_lowest_terms }
import ./rational { Rational, whole }

// Always in lowest terms, so that `==` compares values. It isn't Ordered, because `<` would compare
// the numerators first.
pub type Fraction { numerator: Integer, denominator: Integer }
  claim @bottom() > 0 and gcd(@top(), @bottom()) == 1

Fraction is Equal

pub type Positive = Fraction where it.is_positive()

pub fn Fraction.new(numerator: Int, denominator: Int = 1) -> Fraction {
  require denominator != 0
  claim result.is_ratio(numerator, denominator)
  claim result.value() == whole(numerator).over(whole(denominator)) by {
    rational.quotient_is(whole(numerator), whole(denominator), result.value())
  }

  claim if denominator == 1 { result.value() == whole(numerator) }

  if denominator == 1 { return from_whole(Integer(numerator)) }
  reduced(Integer(numerator), Integer(denominator))
}

pub fn Fraction.add(self, other: Fraction) -> Fraction {
  claim result.is_ratio(
    @top() * other.bottom() + other.top() * @bottom(),
    @bottom() * other.bottom(),
  )
  claim result.value() == @value().plus(other.value()) by {
    rational.sum_is(@value(), other.value(), result.value())
  }

  if @short_terms() is some((a, b)) and other.short_terms() is some((c, d)) {
    return from_lowest(small_lowest_terms(a * d + c * b, b * d))
  }

  @long_sum(other)
}

// Reducing long terms takes time by the square of their length. Only the factor that the two
// denominators share can cancel, so the sum is reduced by just that. It's short if either one is.
fn Fraction.long_sum(self, other: Fraction) -> Fraction {
  claim result.is_ratio(
    @top() * other.bottom() + other.top() * @bottom(),
    @bottom() * other.bottom(),
  )

  // The two fractions are a / (b * shared) and c / (d * shared).
  (a, c) = (@numerator, other.numerator)
  LowestTerms { top: b, bottom: d, common: shared } = lowest_terms(@denominator, other.denominator)

  // So their sum is (a * d + c * b) / shared, divided by b * d.
  over_shared = lowest_terms(a.mul(d).add(c.mul(b)), shared)
  proof divisors.sum_is_lowest(
    a.value(),
    b.value(),
    c.value(),
    d.value(),
    over_shared.top.value(),
    over_shared.bottom.value(),
    over_shared.common.value(),
  )
  Fraction { numerator: over_shared.top, denominator: b.mul(d).mul(over_shared.bottom) }
}

pub fn Fraction.sub(self, other: Fraction) -> Fraction {
  claim result.is_ratio(
    @top() * other.bottom() - other.top() * @bottom(),
    @bottom() * other.bottom(),
  )
  claim result.value() == @value().minus(other.value())

  @add(other.neg())
}

pub fn Fraction.neg(self) -> Fraction {
  claim result.top() == -@top() and result.bottom() == @bottom()
  claim result.value() == @value().negated() by {
    rational.product_is(@value(), whole(-1), result.value())
  }

  Fraction { numerator: @numerator.neg(), denominator: @denominator }
}

pub fn Fraction.mul(self, other: Fraction) -> Fraction {
  claim result.is_ratio(@top() * other.top(), @bottom() * other.bottom())
  claim result.value() == @value().times(other.value()) by {
    rational.product_is(@value(), other.value(), result.value())
  }

  if @short_terms() is some((a, b)) and other.short_terms() is some((c, d)) {
    return from_lowest(small_lowest_terms(a * c, b * d))
  }

  @long_product(other)
}

// Each numerator is reduced by the other's denominator first, which is quick if either is short.
fn Fraction.long_product(self, other: Fraction) -> Fraction {
  claim result.is_ratio(@top() * other.top(), @bottom() * other.bottom())

  LowestTerms { top: a, bottom: d, common: first } = lowest_terms(@numerator, other.denominator)
  LowestTerms { top: c, bottom: b, common: second } = lowest_terms(other.numerator, @denominator)
  proof divisors.product_is_lowest(
    a.value(),
    b.value(),
    c.value(),
    d.value(),
    first.value(),
    second.value(),
  )
  Fraction { numerator: a.mul(c), denominator: b.mul(d) }
}

pub fn Fraction.div(self, divisor: Fraction) -> Fraction {
  require not divisor.is_zero()
  claim result.is_ratio(@top() * divisor.bottom(), @bottom() * divisor.top())
  claim result.value() == @value().over(divisor.value()) by {
    rational.quotient_is(@value(), divisor.value(), result.value())
  }

  @mul(divisor.inverse())
}

fn Fraction.inverse(self) -> Fraction {
  proved require @top() != 0
  claim result.is_ratio(@bottom(), @top())

  if @is_positive() {
    Fraction { numerator: @denominator, denominator: @numerator }
  } else {
    Fraction { numerator: @denominator.neg(), denominator: @numerator.neg() }
  }
}

// Rounds down to a whole number. For a time, that's the cycle that it's in.
pub fn Fraction.floor(self) -> Fraction {
  claim result.bottom() == 1
  claim result.top() * @bottom() <= @top() < (result.top() + 1) * @bottom()
  claim result.value() == whole(@value().floor())

  from_whole(@numerator.floor_div(@denominator))
}

pub fn Fraction.is_zero(self) -> Bool {
  claim result == (@top() == 0)

  @numerator.sign() == 0
}

pub fn Fraction.is_positive(self) -> Bool {
  claim result == (@top() > 0)

  @numerator.sign() > 0
}

pub fn Fraction.is_before(self, other: Fraction) -> Bool {
  claim result == is_less(self, other)

  if @short_terms() is some((a, b)) and other.short_terms() is some((c, d)) { return a * d < c * b }
  @numerator.mul(other.denominator).is_below(other.numerator.mul(@denominator))
}

// The nearest float, for a clock or a screen. It's none if the fraction is too large for one.
pub fn Fraction.to_float(self) -> F64? {
  @numerator.to_big().divide_to_float(@denominator.to_big())
}

// Returns none unless the fraction is a whole number that fits in an Int.
pub fn Fraction.to_int(self) -> Int? {
  if @denominator.to_int() == 1 { @numerator.to_int() } else { none }
}

// The numerator and the denominator, in lowest terms. The denominator is positive.
pub fn Fraction.terms(self) -> (big.Integer, big.Integer) {
  (@numerator.to_big(), @denominator.to_big())
}

// Reads text such as "3", "-3/4" or "0.25".
pub fn Fraction.parse(text: Str) -> Fraction? {
  if text.cut('/') is (above, some(below)) {
    denominator = try parse_integer(below)
    if denominator.sign() == 0 { return none }
    return reduced(try parse_integer(above), denominator)
  }

  (units, rest) = text.cut('.')
  places = rest else ""
  if not places.bytes.all(byte => byte.is_digit()) { return none }
  reduced(
    try parse_integer(units + places),
    Integer.from_big(big.Integer.from_int(10).pow(places.size)),
  )
}

fn parse_integer(text: Str) -> Integer? {
  Integer.from_big(try big.Integer.parse_decimal(text, max_digits: text.size))
}

// A literal such as "3/4" is a Fraction wherever one is expected. The build refuses a bad one.
pub Fraction is FromLiteral<()> {
  fn plan(pieces: [Str], _known: [Int?]) -> Fraction fails Refused {
    Fraction.parse(pieces[0]) else fail Refused { message: "write a fraction as 3, -3/4 or 0.25" }
  }

  fn fill(plan: Fraction, .._holes: ()) -> Fraction { plan }
}

pub Fraction is Shown {
  fn text(self) -> Text {
    (top, bottom) = @terms()
    if bottom.to_int() == 1 { "{top}" } else { "{top}/{bottom}" }
  }
}

fn reduced(numerator: Integer, denominator: Integer) -> Fraction {
  proved require denominator.value() != 0
  claim result.is_ratio(numerator.value(), denominator.value())

  if denominator.sign() > 0 {
    from_lowest(lowest_terms(numerator, denominator))
  } else {
    from_lowest(lowest_terms(numerator.neg(), denominator.neg()))
  }
}

inline fn from_whole(take number: Integer) -> Fraction {
  Fraction { numerator: number, denominator: Integer(1) }
}

inline fn from_lowest(take terms: LowestTerms) -> Fraction {
  proved require terms.bottom.value() > 0 and gcd(terms.top.value(), terms.bottom.value()) == 1

  Fraction { numerator: take terms.top, denominator: take terms.bottom }
}

// Nearly all terms are this short, and can be multiplied and added as Ints.
type Short = Int where -(1 << 31) < it < 1 << 31

inline fn Fraction.short_terms(self) -> (Short, Short)? {
  claim if result is some((top, bottom)) { top == @top() and bottom == @bottom() }

  (try Short.of(try @numerator.to_int()), try Short.of(try @denominator.to_int()))
}

// The claims are written in these terms, whose numbers have no limit.

pub spec fn Fraction.top(self) -> Int { @numerator.value() }
pub spec fn Fraction.bottom(self) -> Int { @denominator.value() }

pub spec fn Fraction.value(self) -> Rational {
  opaque

  claim result.top == @top() and result.bottom == @bottom()

  Rational { top: @top(), bottom: @bottom() }
}

pub spec fn Fraction.is_whole(self) -> Bool { @value() == whole(@top()) }

// Whether this fraction's value is exactly top / bottom.
pub spec fn Fraction.is_ratio(self, top: Int, bottom: Int) -> Bool {
  @top() * bottom == top * @bottom()
}

pub spec fn is_less(a: Fraction, b: Fraction) -> Bool { a.value().is_below(b.value()) }

// Two fractions are `==` exactly when they're the same number.
pub proof fn Fraction.equals_by_value(self, other: Fraction) {
  claim (self == other) == @is_ratio(other.top(), other.bottom())
  claim (self == other) == (@value() == other.value())

  @numerator.equals_by_value(other.numerator)
  @denominator.equals_by_value(other.denominator)
  if @is_ratio(other.top(), other.bottom()) {
    divisors.lowest_terms_are_unique(@top(), @bottom(), other.top(), other.bottom())
  }
}
