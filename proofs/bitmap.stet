// Lemmas that take a proof from pins to bits and back.

part of bitmap

internal proof fn spare_bits_of_row(width: Size, row: Int, index: Int) {
  require 0 <= row, 0 <= index < (width + 63) / 64

  spec spare = spare_bits(width, row * ((width + 63) / 64) + index)

  claim spare == ~(u64.max_value() >> max(0, 64 * (index + 1) - width))
  claim every bit in 0..64 { has_bit(spare, bit) == (64 * index + bit >= width) }
}

// Each pin of the grid has a bit, and it isn't a spare one.
internal proof fn pins_have_bits(bitmap: Bitmap) {
  claim every pin: Pin {
    if bitmap.is_on_grid(pin) {
      0 <= bitmap.word_of(pin) < bitmap.words.size
        and not has_bit(spare_bits(bitmap.width, bitmap.word_of(pin)), pin.column % 64)
    }
  }
}

internal proof fn word_has_its_own_pins(bitmap: Bitmap, row: Int, index: Int) {
  require 0 <= row < bitmap.height, 0 <= index < bitmap.stride
  claim every pin: Pin {
    if bitmap.is_on_grid(pin) {
      (bitmap.word_of(pin) == row * bitmap.stride + index)
        == (pin.row == row and pin.column / 64 == index)
    }
  }
}

// If a word has a bit set, and no spare one, then some pin of the grid has that bit.
internal proof fn word_has_a_pin(bitmap: Bitmap, at: Int, word: u64) {
  require 0 <= at < bitmap.words.size, word != 0, word & spare_bits(bitmap.width, at) == 0
  claim any pin: Pin {
    bitmap.is_on_grid(pin) and bitmap.word_of(pin) == at and has_bit(word, pin.column % 64)
  }

  row = at / bitmap.stride
  index = at % bitmap.stride
  bit = word.trailing_zeros()
  prove 0 <= row < bitmap.height and at == row * bitmap.stride + index
  spare_bits_of_row(bitmap.width, row, index)
  prove has_bit(word, bit) and not has_bit(spare_bits(bitmap.width, at), bit)
  pin = Pin { row, column: 64 * index + bit }
  prove bitmap.is_on_grid(pin) and bitmap.word_of(pin) == at and has_bit(word, pin.column % 64)
}

proof fn blank_has_no_pins(bitmap: Bitmap) {
  claim bitmap.words.all(word => word == 0) == every pin: Pin { not bitmap.has(pin) }

  if bitmap.words.find_where(word => word != 0) is some(at) {
    word_has_a_pin(bitmap, at, bitmap.words[at])
  }
}

// Subtracting 1 and masking clears the lowest bit that's set, and no other.
proof fn lowest_bit(word: u64) {
  require word != 0

  spec lowest = word.trailing_zeros()

  claim 0 <= lowest < 64 and has_bit(word, lowest)
  claim every bit in 0..lowest { not has_bit(word, bit) }
  claim every bit in 0..64 {
    has_bit(word & (word - 1), bit) == (has_bit(word, bit) and bit > lowest)
  }
}
