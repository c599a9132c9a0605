// One bit for each pin of a grid. Pictures and sensor readings are both Bitmaps.

pub module

part proofs/bitmap

// Row 0 is at the top, and column 0 is at the left.
pub data Pin { row: Int, column: Int }

// Each row takes `stride` words, and column c is bit c % 64 of its word c / 64.
pub type Bitmap {
  pub readonly width: Size,
  pub readonly height: Size,
  pub readonly stride: Size,
  pub readonly words: List<u64>,
} where stride == (width + 63) / 64, words.size == height * stride
  // The bits past the last column are always 0.
  claim every at, word in @words { word & spare_bits(@width, at) == 0 }

Bitmap is Equal

// Lines and columns count from 1, as they do in an editor.
pub type ParseError = uneven_line(Int) | unknown_symbol(Int, Int)

ParseError is Shown {
  fn text(self) -> Text {
    match self {
      :uneven_line(line) => "line {line} isn't as long as the first line"
      :unknown_symbol(line, column) => "line {line}, column {column} is neither # nor a period"
    }
  }
}

// Returns a bitmap with no bit set.
pub fn Bitmap.new(width: Size, height: Size) -> Bitmap {
  claim result.width == width and result.height == height
  claim every pin: Pin { not result.has(pin) }

  stride = (width + 63) / 64
  Bitmap { width, height, stride, words: List.filled(height * stride, u64(0)) }
}

// Returns a bitmap of the pins that pass a test.
pub fn Bitmap.drawn_by(width: Size, height: Size, is_set: fn(Pin) -> Bool) -> Bitmap {
  var bitmap = Bitmap(width, height)
  for row in 0..height {
    for column in 0..width {
      pin = Pin { row, column }
      if is_set(pin) { bitmap.set(pin, true) }
    }
  }

  bitmap
}

// Reads a drawing with a line for each row, in which # is a raised dot and a period is a flat one.
pub fn Bitmap.parse(drawing: Str) -> Bitmap fails ParseError {
  lines = drawing.lines()
  width = lines.first()?.size else 0
  for row, line in lines {
    if line.bytes.find_where(symbol => symbol != '#' and symbol != '.') is some(column) {
      fail :unknown_symbol(row + 1, column + 1)
    }

    if line.size != width { fail :uneven_line(row + 1) }
  }

  Bitmap.drawn_by(width, lines.size, pin => lines[pin.row][pin.column] == '#')
}

// The drawing that `parse` reads.
pub fn Bitmap.drawing(self) -> Text {
  var drawing = ""
  for row in 0..@height {
    for column in 0..@width {
      drawing.push(if @has(Pin { row, column }) { '#' } else { '.' })
    }

    drawing.push('\n')
  }

  drawing
}

pub fn Bitmap.is_on_grid(self, pin: Pin) -> Bool {
  0 <= pin.row < @height and 0 <= pin.column < @width
}

pub fn Bitmap.is_same_size(self, other: Bitmap) -> Bool {
  @width == other.width and @height == other.height
}

// Whether the pin's bit is set. A pin that's off the grid has none.
pub fn Bitmap.has(self, pin: Pin) -> Bool {
  @is_on_grid(pin) and (@words[pin.row * @stride + pin.column / 64] >> (pin.column % 64)) & 1 == 1
}

pub fn Bitmap.set(edit self, pin: Pin, is_set: Bool) {
  require @is_on_grid(pin)
  claim every other: Pin {
    @has(other) == if other == pin { is_set } else { (old self).has(other) }
  }

  (at, bit) = @locate(pin)
  mask = u64(1) << bit
  proof spare_bits_of_row(@width, pin.row, pin.column / 64)
  @words[at] = if is_set { @words[at] | mask } else { @words[at] & ~mask }
}

// Replaces a whole row, as a sensor's registers give it. Bits past the last column are ignored,
// since a register's unwired inputs can read as anything.
pub fn Bitmap.set_row(edit self, row: Int, words: [u64]) {
  require 0 <= row < @height, words.size == @stride
  claim every pin: Pin {
    if pin.row == row and @is_on_grid(pin) {
      @has(pin) == has_bit(words[pin.column / 64], pin.column % 64)
    } else {
      @has(pin) == (old self).has(pin)
    }
  }

  for index, word in words {
    spare = max(0, 64 * (index + 1) - @width)
    proof spare_bits_of_row(@width, row, index)
    @words[row * @stride + index] = word & (u64.max_value() >> spare)
  }
}

pub fn Bitmap.row(self, row: Int) -> [u64] {
  require 0 <= row < @height
  claim result.size == @stride
  claim every column in 0..64 * @stride {
    has_bit(result[column / 64], column % 64) == @has(Pin { row, column })
  }

  @words[row * @stride..(row + 1) * @stride]
}

pub fn Bitmap.is_blank(self) -> Bool {
  claim result == every pin: Pin { not @has(pin) }

  proof blank_has_no_pins(self)
  @words.all(word => word == 0)
}

pub fn Bitmap.clear(edit self) {
  claim every pin: Pin { not @has(pin) }

  @words.fill(0)
}

// Which word has the pin, and which bit of that word.
internal inline fn Bitmap.locate(self, pin: Pin) -> (Int, Int) {
  proved require @is_on_grid(pin)

  (pin.row * @stride + pin.column / 64, pin.column % 64)
}

// The pins that `pick` picks, in reading order. It's given each word's position and the word, and
// returns the bits to take.
internal inline fn Bitmap.pick_pins(self, pick: fn(Int, u64) -> u64) -> List<Pin> {
  proved require every at, word in @words { pick(at, word) & spare_bits(@width, at) == 0 }
  claim every pin: Pin { result.has(pin) == @is_picked(pin, pick) }
  claim is_in_reading_order(result)

  @map_pins(pick, (pin, _, _) => pin)
}

// The same, but it makes an item from each pin, the position of its word, and its bit. Every idle
// step comes here, so it builds no bitmap or list but its result.
internal inline fn Bitmap.map_pins<T: Plain + Equal>(
  self,
  pick: fn(Int, u64) -> u64,
  make: fn(Pin, Int, Int) -> T,
) -> List<T> {
  proved require every at, word in @words { pick(at, word) & spare_bits(@width, at) == 0 }
  claim any pins: List<Pin> {
    (every pin: Pin { pins.has(pin) == @is_picked(pin, pick) })
      and is_in_reading_order(pins)
      and @are_made_from(result, pins, make)
  }

  var items = List<T>()
  spec var pins: [Pin] = []
  for row in 0..@height {
    for index in 0..@stride {
      invariant is_in_reading_order(pins) and @are_made_from(items, pins, make)
      invariant every pin: Pin {
        pins.has(pin) == (@is_picked(pin, pick) and comes_before(pin, row, 64 * index))
      }

      at = row * @stride + index
      var left = pick(at, @words[at])
      spec picked = left
      spec var done = 0
      proof spare_bits_of_row(@width, row, index)
      while left != 0 {
        decreases 64 - done
        invariant 0 <= done <= 64
        invariant every bit in 0..64 {
          has_bit(left, bit) == (has_bit(picked, bit) and bit >= done)
        }

        invariant is_in_reading_order(pins) and @are_made_from(items, pins, make)
        invariant every pin: Pin {
          pins.has(pin) == (@is_picked(pin, pick) and comes_before(pin, row, 64 * index + done))
        }

        proof lowest_bit(left)
        bit = left.trailing_zeros()
        pin = Pin { row, column: 64 * index + bit }
        prove @is_on_grid(pin) and @word_of(pin) == at and pin.column % 64 == bit
        items.push(make(pin, at, bit))
        left &= left - 1
        spec pins = pins + [pin]
        spec done = bit + 1
      }
    }
  }

  items
}

// Returns a bitmap of the same size, made from each word and its position.
internal inline fn Bitmap.map_words(self, make: fn(Int, u64) -> u64) -> Bitmap {
  proved require every at, word in @words { make(at, word) & spare_bits(@width, at) == 0 }

  words = List.filled_by(@words.size, at => make(at, @words[at]))
  Bitmap { width: @width, height: @height, stride: @stride, words }
}

internal spec fn Bitmap.is_picked(self, pin: Pin, pick: fn(Int, u64) -> u64) -> Bool {
  at = @word_of(pin)
  @is_on_grid(pin) and @words.get(at) is some(word) and has_bit(pick(at, word), pin.column % 64)
}

// Each item is what `make` gives for the pin in the same position.
internal spec fn Bitmap.are_made_from<T: Plain + Equal>(
  self,
  items: [T],
  pins: [Pin],
  make: fn(Pin, Int, Int) -> T,
) -> Bool {
  items.size == pins.size and every position, pin in pins {
    at = @word_of(pin)
    @is_on_grid(pin) and 0 <= at < @words.size and items[position] == make(pin, at, pin.column % 64)
  }
}

// Each pin comes before all those that follow it, so none is there twice.
pub spec fn is_in_reading_order(pins: [Pin]) -> Bool {
  every at, later in pins {
    every earlier in 0..at { comes_before(pins[earlier], later.row, later.column) }
  }
}

spec fn comes_before(pin: Pin, row: Int, column: Int) -> Bool {
  pin.row < row or (pin.row == row and pin.column < column)
}

// The bits of word `at` that are past the last column.
internal spec fn spare_bits(width: Int, at: Int) -> u64 {
  opaque

  stride = (width + 63) / 64
  if width <= 0 or at % stride != stride - 1 { return 0 }
  ~(u64.max_value() >> (64 * stride - width))
}

// The position of the word that has this pin's bit. It's for claims, which don't share `locate`
// with the code.
internal spec fn Bitmap.word_of(self, pin: Pin) -> Int { pin.row * @stride + pin.column / 64 }
