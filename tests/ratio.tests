// The model's own fractions, of any size. They share no code with the package's.

import big { Integer }
import cycles { Fraction }

pub data Ratio { top: Integer, bottom: Integer }

fn lowest(top: Integer, bottom: Integer) -> Ratio {
  common = top.magnitude.gcd(bottom.magnitude).to_integer().mul_int(bottom.sign())
  Ratio { top: quotient(top, common), bottom: quotient(bottom, common) }
}

fn quotient(a: Integer, b: Integer) -> Integer {
  (a.div_rem_floor(b) else panic("the model divided by zero")).quotient
}

pub fn ratio(top: Int, bottom: Int = 1) -> Ratio {
  lowest(Integer.from_int(top), Integer.from_int(bottom))
}

pub fn plus(a: Ratio, b: Ratio) -> Ratio {
  lowest(a.top.mul(b.bottom).add(b.top.mul(a.bottom)), a.bottom.mul(b.bottom))
}

pub fn minus(a: Ratio, b: Ratio) -> Ratio { plus(a, Ratio { ..b, top: b.top.neg() }) }
pub fn times(a: Ratio, b: Ratio) -> Ratio { lowest(a.top.mul(b.top), a.bottom.mul(b.bottom)) }
pub fn over(a: Ratio, b: Ratio) -> Ratio { lowest(a.top.mul(b.bottom), a.bottom.mul(b.top)) }
pub fn less(a: Ratio, b: Ratio) -> Bool { a.top.mul(b.bottom).compare(b.top.mul(a.bottom)) < 0 }

pub fn Ratio.floor(self) -> Ratio {
  Ratio { top: quotient(@top, @bottom), bottom: Integer.from_int(1) }
}

// What's left of a whole number when it's divided by `divisor`, from 0 up.
pub fn Ratio.remainder(self, divisor: Int) -> Int {
  left = minus(self, times(over(self, ratio(divisor)).floor(), ratio(divisor)))
  left.top.to_int() else panic("a remainder is less than its divisor")
}

pub fn Ratio.fraction(self) -> Fraction {
  Fraction.parse("{@top}/{@bottom}") else panic("a ratio's bottom isn't zero")
}
