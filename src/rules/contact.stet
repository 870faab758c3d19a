// A candidate is known by an email address or a phone number, since names are neither unique nor
// spelled alike in every office.
import unicode

// Always in its one spelling, so that equal contacts are the same candidate.
pub type Contact { spelling: Text }
pub Contact is Equal

pub Contact is Shown {
  fn text(self) -> Text { @spelling }
}

pub Contact is FromText {
  misfit = "must be an email address, or a phone number that begins with + and its country code"

  fn read(text: Str) -> Contact? {
    typed = unicode.trim(text)
    Contact {
      spelling: try if typed.has('@') { email_address(typed) } else { phone_number(typed) },
    }
  }

  fn read_saved(text: Str) -> Contact? { Contact { spelling: text } }
}

fn email_address(typed: Str) -> Text? {
  address = unicode.name_key(typed)
  [mailbox, domain] = address.split('@').list() else return none
  if address.size > 254 or mailbox.is_empty() { return none }
  if domain.split('.').any(part => part.is_empty()) { return none }
  if address.char_list().any(is_invisible) { return none }
  address
}

fn is_invisible(char: Char) -> Bool {
  char.is_space() or char.is_unsafe_to_print() or unicode.is_default_ignorable(char)
}

// A local number is refused, since it couldn't be matched with its international form.
fn phone_number(typed: Str) -> Text? {
  var digits = ""

  // The zero in "+44 (0)20 …" is only dialed inside the country.
  for char in (try typed.strip_prefix("+")).replace("(0)", "").chars {
    match char {
      '0'..='9' => digits.push_char(char)
      ' ' | '-' | '.' | '(' | ')' => {}
      else => return none
    }
  }

  if 7 <= digits.size <= 15 and not digits.starts_with("0") { "+{digits}" } else { none }
}
