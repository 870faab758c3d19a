test "a name is the same with any kind of space, and with any mark that can't be seen" {
  plain = name_words("Amina Rai")
  for code in 0..=0xe0fff {
    char = Char.of(u32(code)) else continue
    if char.is_space() { expect name_words("Amina{char}Rai") == plain }
    if unicode.is_default_ignorable(char) {
      expect name_words("{char}Ami{char}na {char} Rai{char}") == plain
    }
  }
}

test "a relative's name is different" {
  for name in ["Bilal Rai", "Amina", "Amin Rai", "Amina Rai Rai", "Ami na Rai", "Amína Rai"] {
    expect name_words(name) != name_words("Amina Rai")
  }
}
