// Finds the set bit that's next to a column in one row of a bitmap, a word at a time.

import ./tablet { is_selected }

pub inline fn first_from(words: [u64], column: Int) -> Int? {
  proved require column >= 0
  claim if result is some(found) { found >= column and is_selected(words, found) }
  claim every other: Int {
    if other >= column and is_selected(words, other) { result is some(found) and found <= other }
  }

  var wanted = u64.max_value() <<% (column % 64)
  for index in column / 64..words.size {
    invariant every bit in 0..64 { has_bit(wanted, bit) == (64 * index + bit >= column) }
    invariant every other in column..64 * index { not is_selected(words, other) }

    word = words[index] & wanted
    proof ends_of_word(word)
    if word != 0 { return 64 * index + word.trailing_zeros() }
    wanted = u64.max_value()
  }

  none
}

pub inline fn last_before(words: [u64], column: Int) -> Int? {
  proved require column >= 0
  claim if result is some(found) { found < column and is_selected(words, found) }
  claim every other: Int {
    if other < column and is_selected(words, other) { result is some(found) and found >= other }
  }

  var wanted = (u64(1) << (column % 64)) - 1
  for index in reverse 0..column / 64 + 1 {
    invariant every bit in 0..64 { has_bit(wanted, bit) == (64 * (index - 1) + bit < column) }
    invariant every other in 64 * index..column { not is_selected(words, other) }

    word = words[index] & wanted
    proof ends_of_word(word)
    if word != 0 { return 64 * index + 63 - word.leading_zeros() }
    wanted = u64.max_value()
  }

  none
}

proof fn ends_of_word(word: u64) {
  claim if word != 0 {
    has_bit(word, word.trailing_zeros()) and has_bit(word, 63 - word.leading_zeros())
  }

  claim every bit in 0..64 {
    if has_bit(word, bit) {
      word != 0 and word.trailing_zeros() <= bit <= 63 - word.leading_zeros()
    }
  }
}
