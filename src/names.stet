// When two names are the same. People pick a variety by what they see, so that's what decides.
import unicode

// Leaves out case, whatever isn't drawn, and any spacing but a single gap between words.
pub fn key(name: Str) -> Text {
  drawn = unicode.split_where(name, unicode.is_default_ignorable).join("")
  unicode.name_key(unicode.words(drawn).join(" "))
}
