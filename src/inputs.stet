// Inputs that several routes take.
import server/owned

// A name or a title, as someone typed it. A candidate's name also needs a word (rules/pair.stet).
pub type Label = Text where is_label(it), "must have 1 to 200 characters, and not be blank"

fn is_label(text: Str) -> Bool { not text.is_blank() and text.char_count() <= 200 }

// A list's `after` and `limit`, from the query string.
pub type Paging = owned.Wanted<100>
