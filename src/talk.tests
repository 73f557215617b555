import random

test "what's said is shown as typed, in any script" {
  words = each("¿Qué?  ça va", "e\u{301}", "你好", "שלום", "a\u{a0}b", "👩\u{200d}👧", "\{x}")
  expect lines_heard("ann", words) == "ann says: {words}"
}

expect lines_heard("ann", "a\tb") == "ann says: a b"

// Fills the lines a word and a character at a time, as the rules say.
fn slow_lines(words: [(Size, Text)], room_left: Size) -> List<Text> {
  var lines: List<Text> = [""]
  for (spaces, word) in words {
    gap = " ".repeat(spaces)
    if not lines[0].is_empty() {
      edit last = lines[lines.size - 1]
      if last.size + gap.size + word.size <= room_left { last.add(gap) } else { lines.push("") }
    }

    for char in word.chars {
      if lines[lines.size - 1].size + char.utf8_size() > room_left { lines.push("") }
      lines[lines.size - 1].push_char(char)
    }
  }

  lines
}

test "each line of talk takes all that fits, and only the spaces at a break are lost" (seed: Int) {
  var rng = random.new(seed)
  name = Name("e".repeat(1 + rng.below(16)))
  letters = ["a", "b", "é", "好", "\u{3000}", "\u{a0}", "👧"].first_items(1 + rng.below(7))
  words = List.filled_by(1 + rng.below(30), _ => {
    size = 1 + rng.below(rng.choice([4, 30, 160]) else 1)
    spaces = 1 + rng.below(rng.choice([1, 3, 80]) else 1)
    (Size(spaces), List.filled_by(size, _ => letters[rng.below(letters.size)]).join(""))
  })

  blank = if rng.below(2) == 0 { " " } else { "\t" }
  typed = words.map(((spaces, word)) => blank.repeat(spaces) + word).join("")
  expect lines_heard(name, typed.trim())
    == slow_lines(words, 72 - name.size).map(line => "{name} says: {line}").join("\n")
}

test "a character that a terminal would act on isn't passed on" {
  code = each(0x00, 0x07, 0x08, 0x0a, 0x0b, 0x0c, 0x0d, 0x1b, 0x7f, 0x85, 0x9b, 0x2028, 0x202e)
  char = Char.of(u32(code)) else panic("that's a character")
  expect lines_heard("ann", "a{char}b") == "ann says: a\u{fffd}b"
}
