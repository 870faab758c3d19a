// A pair is a name, and the contact that it was given with. An application has one of its own, and
// may have others as aliases.
import json { Json }
import sql { Row }
import unicode
import ../access { ApplicationId, VacancyId }
import ../inputs { Label }
import ./contact { Contact }

pub data Pair is Json, Row { name: Text, contact: Contact }

// A pair, and the application that has it, either as its own or as an alias.
pub data OwnedPair is Row { application_id: ApplicationId, vacancy_id: VacancyId, pair: Pair }

// A pair in a request, whose name has to have a word. One that's already saved may have none.
pub data CheckedPair is Json { name: Name, contact: Contact }

pub fn CheckedPair.pair(self) -> Pair { Pair { name: @name, contact: @contact } }

pub type Name = Label where has_word(it), "can't be only commas, spaces and invisible marks"

fn has_word(name: Str) -> Bool {
  name_words(name).any(word => word.char_list().any(char => not char.is_unsafe_to_print()))
}

// Two pairs are one person's if their keys are equal. Relatives may share a phone, and one mustn't
// inherit another's checks, so the contact isn't enough.
pub fn Pair.key(self) -> (Contact, List<Text>) { (@contact, name_words(@name)) }

// The pairs that differ from `own`, each in its first spelling.
pub fn others(own: Pair, pairs: [Pair]) -> List<Pair> {
  claim every given in pairs {
    given.key() == own.key() or any kept in result { kept.key() == given.key() }
  }

  claim every kept in result { pairs.has(kept) and kept.key() != own.key() }
  claim result.all_distinct(kept => kept.key())

  var seen = Set.of([own.key()]), found = List<Pair>()
  for at, given in pairs {
    invariant every known: (Contact, List<Text>) {
      seen.has(known) == (known == own.key() or any kept in found { kept.key() == known })
    }

    invariant every done in pairs[..at] { seen.has(done.key()) }

    key = given.key()
    if seen.has(key) { continue }
    seen.add(key)
    found.push(given)
  }

  found
}

// Order matters, since Hassan Ali may be Ali Hassan's father, but "Rai, Amina" is Amina Rai. A
// pasted name may bring marks that nobody can see, such as those for right-to-left text.
pub fn name_words(name: Str) -> List<Text> {
  visible = unicode.split_where(name, unicode.is_default_ignorable).join("")
  key = with_plain_i(unicode.name_key(visible)).replace("’", "'")
  var parts = key.split(',').list()
  if parts.size == 2 { parts.reverse() }
  unicode.words(parts.join(" ")).map(word => copy word)
}

const dot_above = '\u{307}'

// Turkish pairs ı with I and i with İ, where other languages pair i with I. So all four are one.
fn with_plain_i(lowered: Str) -> Text {
  var plain = "", is_on_i = false
  for char in unicode.nfd(lowered).replace("ı", "i").chars {
    if is_on_i and char == dot_above { continue }
    is_on_i = char == 'i' or (is_on_i and sorts_before_dot(char))
    plain.push_char(char)
  }

  plain
}

// NFD puts some accents, such as those below a letter, between it and its dot.
fn sorts_before_dot(char: Char) -> Bool { unicode.nfd("{dot_above}{char}") == "{char}{dot_above}" }
