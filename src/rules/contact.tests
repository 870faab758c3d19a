fn spelled(typed: Str) -> Text? { Contact.read(typed)?.spelling }

expect spelled(" Amina@Example.ORG ") == "amina@example.org"
expect spelled("JOSE\u{301}@example.org") == "josé@example.org"
expect spelled("STRAẞE@ΝΊΚΟΣ.gr") == "straße@νίκοσ.gr"
expect spelled("+977 (1) 555-01.23") == "+97715550123"
expect spelled("+44 (0)20 7946 0000") == "+442079460000"

test "anything else is refused" {
  for typed in ["", "amina", "@b.org", "a@", "a@b@c", "a b@c.org", "a@b.org.", "a\u{200b}@b.org"] {
    expect spelled(typed) is none
  }

  for typed in ["+", "+123456", "+1234567890123456", "015550123", "+0015550123", "+1555012x"] {
    expect spelled(typed) is none
  }

  expect spelled("{"a".repeat(250)}@b.org") is none
}

test "a contact that's shown can be sent back" (mailbox: Text, number: u32) {
  for typed in ["{mailbox}@example.org", "+1 {number}"] {
    if spelled(typed) is some(once) { expect spelled(once) == once }
  }
}

test "no punctuation after or around an address makes it someone else's" {
  for code in 0..=0xffff {
    mark = Char.of(u32(code)) else continue
    if not unicode.is_punctuation_or_symbol(mark) { continue }
    for typed in ["amina@example.org{mark}", "{mark}amina@example.org{mark}"] {
      expect spelled(typed) is none
    }
  }
}

test "nothing invisible can hide in an address" {
  for code in 0..=0xe0fff {
    char = Char.of(u32(code)) else continue
    if char.is_space() or char.is_unsafe_to_print() or unicode.is_default_ignorable(char) {
      expect spelled("ami{char}na@example.org") is none
    }
  }
}

test "an unusual address is kept as it is" {
  for typed in ["o'neil+jobs@mail-1.example.org", "josé@bücher.de", "अमीना@उदाहरण.भारत"] {
    expect spelled(typed) == typed
  }
}

// Every character that's a letter or an accent, in any script.
fn letters_and_marks() -> List<Char> {
  List
    .filled_by(0x110000, code => u32(code))
    .filter_map(code => Char.of(code))
    .filter(char => unicode.is_letter(char) or unicode.category(char).label.starts_with("M"))
}

test "an address is saved as it was typed, apart from capitals and how its accents are put on" {
  for char in letters_and_marks() {
    if unicode.is_default_ignorable(char) or unicode.lower_char(char) != char { continue }
    typed = "a{char}@b{char}.org"
    expect spelled(typed).map(saved => unicode.nfd(saved)) == unicode.nfd(typed)
  }
}

test "an address is the same with any capital, and with an accent on its letter or after it" {
  for char in letters_and_marks() {
    typed = "{char}1@{char}1.org"
    for other in [unicode.lower(typed), unicode.nfd(typed), unicode.nfc(typed)] {
      expect spelled(other) == spelled(typed)
    }
  }
}
