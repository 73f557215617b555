// The secret with which a player takes their seat back.
import clock

const size = 10
const radix = 36  // The letters and the digits.

// It's kept as a number, so the time that a comparison takes doesn't say how much of a guess was
// right.
pub type Key { number: Int }

pub fn draw() -> Key { Key { number: clock.random_id(radix.pow(size)) } }

pub fn Key.spell(self) -> Text { @number.to_radix(radix, size) }

pub fn parse(word: Str) -> Key? {
  if word.size != size { return none }
  Key { number: try word.parse_digits(radix) }
}

expect parse("000000000Z") == Key { number: 35 }
expect parse(each("", "z", "0000000000z", "+00000000z", "00000000é")) is none
expect Key { number: 35 }.spell() == "000000000z"

test "keys are ten letters and digits, with any of them in any place" {
  keys = List.filled_by(2000, _ => draw().spell())
  expect Set.of(keys).size == 2000 and keys.all(key => key.size == 10)
  expect keys.all(key => parse(key)?.spell() == key)
  for place in 0..10 {
    expect Set.of(keys.map(key => key[place]))
      == Set.of("0123456789abcdefghijklmnopqrstuvwxyz".bytes)
  }
}
