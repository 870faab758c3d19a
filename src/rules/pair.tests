test "a name is the same with any kind of space, and with any mark that can't be seen" {
  plain = name_words("Amina Rai")
  for code in 0..=0xe0fff {
    char = Char.of(u32(code)) else continue
    if char.is_space() { expect name_words("Amina{char}Rai") == plain }
    if unicode.is_default_ignorable(char) {
      expect name_words("{char}Ami{char}na {char} Rai{char}") == plain
    }
  }
}

test "a relative's name is different" {
  for name in ["Bilal Rai", "Amina", "Amin Rai", "Amina Rai Rai", "Ami na Rai", "Amína Rai"] {
    expect name_words(name) != name_words("Amina Rai")
  }
}

// The ways to type a name that has these words, in this order.
fn spellings(words: [Text]) -> List<Text> {
  var typed: List<Text> = [words.join(" "), words.join("  ").upper_ascii(), ",{words.join(",")},"]
  for at in 0..=words.size {
    (first, last) = (words[..at].join(" "), words[at..].join(" "))
    typed.extend(["{last}, {first}", " {last} ,{first}", "{first},, {last}"])
  }

  typed
}

test "two names match exactly when they have the same words in the same order" {
  parts: List<Text> = ["ali", "hassan", "alihassan"]
  var names = List<List<Text>>()
  for first in parts {
    names.push([first])
    for second in parts {
      names.push([first, second])
      for third in parts { names.push([first, second, third]) }
    }
  }

  (one, other) = (names[each(0..names.size)], names[each(0..names.size)])
  for typed in spellings(one) {
    for compared in spellings(other) {
      expect (name_words(typed) == name_words(compared)) == (one == other)
    }
  }
}
