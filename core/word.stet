// The integer types that a grammar can be stored in. A short input gets a narrow one, so that more
// of its grammar fits in the cache.

pub trait Word: Plain + Equal {
  const bits: Int

  of_int(number: Int) -> Self
    claim result.int() == number

  // The same, for a number that's proved to fit.
  of_fitting(number: Int) -> Self
    claim if fits<Self>(number) { result.int() == number }

  int(self) -> Int
    claim fits<Self>(result)
}

u16 is Word {
  bits = 16
  inline fn of_int(number: Int) -> u16 { u16(number) }
  inline fn of_fitting(number: Int) -> u16 { u16.wrap(number) }
  inline fn int(self) -> Int { self }
}

u32 is Word {
  bits = 32
  inline fn of_int(number: Int) -> u32 { u32(number) }
  inline fn of_fitting(number: Int) -> u32 { u32.wrap(number) }
  inline fn int(self) -> Int { self }
}

Int is Word {
  bits = 64
  inline fn of_int(number: Int) -> Int { number }
  inline fn of_fitting(number: Int) -> Int { number }
  inline fn int(self) -> Int { self }
}

pub spec fn fits<W: Word>(number: Int) -> Bool { W.bits == 64 or 0 <= number < limit<W>() }

// One more than the largest number that a narrow type holds.
pub spec fn limit<W: Word>() -> Int {
  if W.bits == 16 { 1 << 16 } else { 1 << 32 }
}

// The same as `of_int`, for a number that's proved to fit.
internal inline fn fit<W: Word>(number: Int) -> W {
  proved require fits<W>(number)
  claim result.int() == number

  W.of_fitting(number)
}

internal inline fn convert<W: Word, V: Word>(word: W) -> V {
  proved require fits<V>(word.int())
  claim result.int() == word.int()

  fit(word.int())
}

pub inline fn add<W: Word>(edit word: W, amount: Int) { word = W.of_int(word.int() + amount) }

// Mixes the bits of a hash, by combining the two halves of a product.
pub fn fold_multiply(a: u64, b: u64) -> u64 { (a *% b) ^ a.mul_high(b) }
