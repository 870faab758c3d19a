// A contact is an email address or a phone number. Relatives may share one, so it only identifies a
// candidate together with a name (pair.stet).
import unicode
import server/account

// A contact is given one spelling as it's read from a request, so that two can be compared with ==.
// One that's already saved keeps the spelling that it has.
pub type Contact { spelling: Text }
pub Contact is Equal

pub Contact is Shown {
  fn text(self) -> Text { @spelling }
}

pub Contact is FromText {
  misfit = "must be an email address, or a phone number that begins with + and its country code"

  fn read(text: Str) -> Contact? {
    typed = unicode.trim(text)
    Contact {
      spelling: try if typed.has('@') { email_address(typed) } else { phone_number(typed) },
    }
  }

  fn read_saved(text: Str) -> Contact? { Contact { spelling: text } }
}

fn email_address(typed: Str) -> Text? {
  // Folding the case would also replace small letters, and weiss.de isn't weiß.de. The accents come
  // off first, so that İ is lowered as I with a dot is.
  address = unicode.nfc(unicode.lower_simple(unicode.nfd(typed)))
  if not account.is_email(address) { return none }

  // That still allows a hyphen at the end, or another script's comma or full stop.
  domain = try address.cut('@').1
  if domain.ends_with("-") or domain.char_list().any(is_stray) { none } else { address }
}

fn is_stray(char: Char) -> Bool {
  char is not '.' | '-' and unicode.is_punctuation_or_symbol(char)
}

// A local number is refused, since it couldn't be matched with its international form.
fn phone_number(typed: Str) -> Text? {
  var digits = ""

  // The zero in "+44 (0)20 …" is only dialed inside the country.
  for char in (try typed.strip_prefix("+")).replace("(0)", "").chars {
    match char {
      '0'..='9' => digits.push_char(char)
      ' ' | '-' | '.' | '(' | ')' => {}
      else => return none
    }
  }

  if 7 <= digits.size <= 15 and not digits.starts_with("0") { "+{digits}" } else { none }
}
