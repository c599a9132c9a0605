// Lemmas about the driver.

part of pingraph

proof fn unfinished_words_have_pins(driver: Driver) {
  claim (any pin: Pin { driver.is_unfinished(pin) })
    == any at, wanted in driver.picture.words { driver.histories[at].unfinished(wanted) != 0 }

  bitmap.pins_have_bits(driver.picture)
  prove every at, wanted in driver.picture.words {
    if driver.histories[at].unfinished(wanted) != 0 {
      any pin: Pin { driver.is_unfinished(pin) }
    }
  } by {
    bitmap.word_has_a_pin(driver.picture, at, driver.histories[at].unfinished(wanted))
  }
}
