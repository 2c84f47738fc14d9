// Machine integers, for arithmetic modulo a small prime. The numbers there stay near
// degree * prime^2, so they don't need the user's slower type.

import ./integral { Integral }

pub data Word { value: Int }

pub Word is Integral {
  fn from_int(n: Int) -> Word { Word { value: n } }
  fn to_int(self) -> Int? { @value }
  fn decimal(self) -> Text { "{@value}" }
  fn sign(self) -> Int { @value.sign() }
  fn add(self, other: Word) -> Word { Word { value: @value + other.value } }
  fn sub(self, other: Word) -> Word { Word { value: @value - other.value } }
  fn mul(self, other: Word) -> Word { Word { value: @value * other.value } }
  fn floor_div(self, divisor: Word) -> Word { Word { value: @value.floor_div(divisor.value) } }
}

pub fn modulo<I: Integral>(n: I, prime: Int) -> Word {
  Word { value: n.floor_mod(I.from_int(prime)).to_int() else panic("it's below the prime") }
}
