// Telling whether two people, or two items, have the same name.
import unicode

// Names have the same key if they differ only in case, spacing, invisible characters or how a
// letter is encoded.
pub fn key_of(name: Str) -> Text {
  var visible = ""
  for letter in name.chars {
    if not unicode.is_default_ignorable(letter) { visible.push_char(letter) }
  }

  unicode.name_key(unicode.words(unicode.nfkc(visible)).join(" "))
}
