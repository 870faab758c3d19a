test "a name is the same with any kind of space, and with any mark that can't be seen" {
  plain = name_words("Amina Rai")
  for code in 0..=0xe0fff {
    char = Char.of(u32(code)) else continue
    if char.is_space() { expect name_words("Amina{char}Rai") == plain }
    if unicode.is_default_ignorable(char) {
      expect name_words("{char}Ami{char}na {char} Rai{char}") == plain
    }
  }
}

test "a relative's name is different" {
  for name in ["Bilal Rai", "Amina", "Amin Rai", "Amina Rai Rai", "Ami na Rai", "Amína Rai"] {
    expect name_words(name) != name_words("Amina Rai")
  }
}

// The ways to type a name that has these words, in this order.
fn spellings(words: [Text]) -> List<Text> {
  var typed: List<Text> = [words.join(" "), words.join("  ").upper_ascii(), ",{words.join(",")},"]
  for at in 0..=words.size {
    (first, last) = (words[..at].join(" "), words[at..].join(" "))
    typed.extend(["{last}, {first}", " {last} ,{first}", "{first},, {last}"])
  }

  typed
}

test "two names match exactly when they have the same words in the same order" {
  parts: List<Text> = ["ali", "hassan", "alihassan"]
  var names = List<List<Text>>()
  for first in parts {
    names.push([first])
    for second in parts {
      names.push([first, second])
      for third in parts { names.push([first, second, third]) }
    }
  }

  (one, other) = (names[each(0..names.size)], names[each(0..names.size)])
  for typed in spellings(one) {
    for compared in spellings(other) {
      expect (name_words(typed) == name_words(compared)) == (one == other)
    }
  }
}

// Every character that can be seen, and is part of a word.
fn word_chars() -> List<Char> {
  List
    .filled_by(0x110000, code => u32(code))
    .filter_map(code => Char.of(code))
    .filter(char => unicode.is_printable(char) and not unicode.is_default_ignorable(char))
    .filter(char => char is not ' ' | ',')
}

test "a name is the same in capitals, in any script and however its accents are typed" {
  for char in word_chars() {
    typed = "a{char}a"
    for other in [unicode.upper(typed), unicode.lower(typed), unicode.nfd(typed)] {
      expect name_words(other) == name_words(typed)
    }
  }
}

test "the four i's are one letter under any accent, and the accent still counts" {
  var accent_of = Map<List<Text>, Text>()
  for mark in word_chars().filter(char => unicode.category(char) is :nonspacing_mark) {
    words = name_words("i{mark}")
    for letter in ["I", "ı", "İ", "I\u{307}"] { expect name_words("{letter}{mark}") == words }
    expect (words == name_words("i")) == (mark == '\u{307}')
    accent = unicode.name_key("{mark}")
    expect accent_of.get_or_insert(words, accent) == accent
  }
}

test "apart from case, only the i's and the two apostrophes count as one another" {
  alike = word_chars()
    .group_by(char => name_words("a{char}"))
    .values()
    .filter(
      chars => chars.any(char => unicode.name_key("{char}") != unicode.name_key("{chars[0]}"))
    )
  expect alike.map(chars => chars.map(char => "{char}").join("")) == ["'’", "Iiİı"]
}

test "a name is accepted exactly when it has something to see, besides commas" {
  for code in 0..=0xe0fff {
    char = Char.of(u32(code)) else continue
    is_unseen =
      char.is_space() or unicode.is_default_ignorable(char) or unicode.category(char) is :control
    for typed in ["{char}", "{char}, \u{200f}{char}"] {
      expect (Name.of(typed) is none) == (is_unseen or char == ',')
    }

    expect Name.of("{char}A{char}") is not none
  }
}
