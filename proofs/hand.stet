// Lemmas about runs of bits, and distances from them.

part of hand

spec fn without_lowest_run(word: u64) -> u64 {
  opaque

  word & (word +% (word & (0 -% word)))
}

// The lowest start and the lowest end belong to the same run, and clearing them removes just that.
proof fn lowest_run(word: u64, starts: u64, ends: u64) {
  require starts == word & ~(word <<% 1), ends == word & ~(word >> 1), starts != 0

  spec rest = without_lowest_run(word)

  claim ends != 0 and starts.trailing_zeros() <= ends.trailing_zeros() < 64
  claim starts & (starts -% 1) == rest & ~(rest <<% 1) and ends & (ends -% 1) == rest & ~(rest >> 1)
  claim rest & ~word == 0
  claim every bit in 0..64 {
    (has_bit(word, bit) and not has_bit(rest, bit))
      == (starts.trailing_zeros() <= bit <= ends.trailing_zeros())
  }
}
