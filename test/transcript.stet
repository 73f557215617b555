// Reads hands and keys out of what a client was sent. The tests in src/ and the scripts share it.

// The numbers in each hand that's shown.
pub fn hands_in(output: Str) -> List<List<Int>> {
  output.lines()
    .filter_map(line => line.strip_prefix("Your hand:"))
    .map(cards => cards.words().filter_map(word => word.to_int()))
}

// The numbers in the last hand that's shown. The list is empty if none is.
pub fn hand_in(output: Str) -> List<Int> { hands_in(output).last() else [] }

// What each deal said to type, such as "back den 0123456789\n".
pub fn ways_back_in(output: Str) -> List<Text> {
  output.lines()
    .filter_map(line => line.strip_prefix("If you're cut off, connect again and type: "))
    .map(typed => "{typed}\n")
}

// What the last deal said to type.
pub fn way_back_in(output: Str) -> Text {
  ways_back_in(output).last() else panic("no key was given")
}

// The key that the last deal gave.
pub fn key_in(output: Str) -> Text {
  "{way_back_in(output).trim_end().cut_last(' ').1 else panic("the key follows the room")}"
}
