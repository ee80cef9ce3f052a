// Whole numbers of any size, which allocate nothing while they fit in an Int. Nearly all times do.

import big
import ./gcd as divisors { gcd }

pub type Integer { form: Form }
  // Each number has only one form, so `==` compares values.
  claim if @form is :large(n) {
    n.value.value() < Int.min_value() or n.value.value() > Int.max_value()
  }

Integer is Equal

type Form = small(Int) | large(Box<big.Integer>)

pub spec fn Integer.value(self) -> Int {
  match @form {
    :small(n) => n
    :large(n) => n.value.value()
  }
}

pub fn Integer.new(n: Int) -> Integer {
  claim result.value() == n

  Integer { form: :small(n) }
}

pub fn Integer.from_big(take n: big.Integer) -> Integer {
  claim result.value() == (old n).value()

  if n.to_int() is some(small) { Integer(small) } else { Integer { form: :large(Box.of(n)) } }
}

pub fn Integer.to_big(self) -> big.Integer {
  claim result.value() == @value()

  match @form {
    :small(n) => big.Integer.from_int(n)
    :large(n) => n.value
  }
}

pub fn Integer.to_int(self) -> Int? {
  if @form is :small(n) { n } else { none }
}

pub fn Integer.sign(self) -> Int {
  claim result == if @value() < 0 { -1 } else if @value() == 0 { 0 } else { 1 }

  match @form {
    :small(n) => n.sign()
    :large(n) => n.value.sign()
  }
}

pub fn Integer.is_below(self, other: Integer) -> Bool {
  claim result == (@value() < other.value())

  if @form is :small(a) and other.form is :small(b) { return a < b }
  @to_big().compare(other.to_big()) < 0
}

pub fn Integer.add(self, other: Integer) -> Integer {
  claim result.value() == @value() + other.value()

  if @form is :small(a) and other.form is :small(b) and a.checked_add(b) is some(sum) {
    return Integer(sum)
  }

  Integer.from_big(@to_big().add(other.to_big()))
}

pub fn Integer.mul(self, other: Integer) -> Integer {
  claim result.value() == @value() * other.value()

  if @form is :small(a) and other.form is :small(b) and a.checked_mul(b) is some(product) {
    return Integer(product)
  }

  Integer.from_big(@to_big().mul(other.to_big()))
}

pub fn Integer.neg(self) -> Integer {
  claim result.value() == -@value()

  @mul(Integer(-1))
}

// Divides, and rounds down.
internal fn Integer.floor_div(self, divisor: Integer) -> Integer {
  proved require divisor.value() > 0
  claim result.value() * divisor.value() <= @value() < (result.value() + 1) * divisor.value()

  if @form is :small(a) and divisor.form is :small(b) { return Integer(a.floor_div(b)) }
  division = @to_big().div_rem_floor(divisor.to_big()) else panic("the divisor isn't zero")
  Integer.from_big(division.quotient)
}

// Two numbers that have been divided by `common`, which was their greatest common factor.
internal data LowestTerms { top: Integer, bottom: Integer, common: Integer }

internal fn lowest_terms(top: Integer, bottom: Integer) -> LowestTerms {
  proved require bottom.value() > 0
  claim result.are_those_of(top.value(), bottom.value())

  if top.form is :small(a) and bottom.form is :small(b) and a > Int.min_value() {
    return small_lowest_terms(a, b)
  }

  proof divisors.leaves_lowest_terms(top.value(), bottom.value())
  if bottom.form is :small(1) {
    return LowestTerms { top: copy top, bottom: Integer(1), common: Integer(1) }
  }

  (large_top, large_bottom) = (top.to_big(), bottom.to_big())
  common = divisors.of_large(large_top, large_bottom)
  LowestTerms {
    top: exact_quotient(large_top, common),
    bottom: exact_quotient(large_bottom, common),
    common: Integer.from_big(common),
  }
}

// Nearly every sum or product of fractions ends here, so it skips what it can.
internal inline fn small_lowest_terms(top: Int, bottom: Int) -> LowestTerms {
  proved require top > -(1 << 63) and bottom > 0
  claim result.are_those_of(top, bottom)

  proof divisors.leaves_lowest_terms(top, bottom)
  common = if bottom == 1 { 1 } else { divisors.of_small(top, bottom) }
  (low_top, low_bottom) = if common == 1 { (top, bottom) } else { (top / common, bottom / common) }
  LowestTerms { top: Integer(low_top), bottom: Integer(low_bottom), common: Integer(common) }
}

internal spec fn LowestTerms.are_those_of(self, top: Int, bottom: Int) -> Bool {
  @top.value() * @common.value() == top
    and @bottom.value() * @common.value() == bottom
    and @common.value() > 0
    and gcd(@top.value(), @bottom.value()) == 1
}

fn exact_quotient(multiple: big.Integer, factor: big.Integer) -> Integer {
  proved require factor.value() > 0 and multiple.value() % factor.value() == 0
  claim result.value() == multiple.value() / factor.value()

  division = multiple.div_rem_floor(factor) else panic("a common factor is never zero")
  Integer.from_big(division.quotient)
}

pub proof fn Integer.equals_by_value(self, other: Integer) {
  claim (self == other) == (@value() == other.value())

  if @form is :large(a) and other.form is :large(b) { a.value.equals_by_value(b.value) }
}
