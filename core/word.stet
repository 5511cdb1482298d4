// The integer types that a grammar can be stored in. A short input gets a narrow one, so that more
// of its grammar fits in the cache.

pub trait Word: Plain + Equal {
  const bits: Int

  of_int(number: Int) -> Self
    claim result.int() == number

  int(self) -> Int
}

u16 is Word {
  bits = 16
  inline fn of_int(number: Int) -> u16 { u16(number) }
  inline fn int(self) -> Int { self }
}

u32 is Word {
  bits = 32
  inline fn of_int(number: Int) -> u32 { u32(number) }
  inline fn int(self) -> Int { self }
}

Int is Word {
  bits = 64
  inline fn of_int(number: Int) -> Int { number }
  inline fn int(self) -> Int { self }
}

pub inline fn convert<W: Word, V: Word>(word: W) -> V { V.of_int(word.int()) }

pub inline fn add<W: Word>(edit word: W, amount: Int) { word = W.of_int(word.int() + amount) }

// Mixes the bits of a hash, by combining the two halves of a product.
pub fn fold_multiply(a: u64, b: u64) -> u64 { (a *% b) ^ a.mul_high(b) }
