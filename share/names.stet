// When two names are the same. People pick a variety by what they see, so that's what decides.
import unicode

// Leaves out case, whatever isn't drawn, any spacing but a single gap between words, and the shape
// of an apostrophe, which a phone chooses by itself.
pub fn key(name: Str) -> Text {
  key_with_apostrophes(name).replace("‘", "'").replace("’", "'").replace("ʼ", "'")
}

// Ties in a season's results go by this, so that a closed season's order never changes.
pub fn key_with_apostrophes(name: Str) -> Text {
  drawn = unicode.split_where(name, unicode.is_default_ignorable).join("")
  unicode.name_key(unicode.words(drawn).join(" "))
}
