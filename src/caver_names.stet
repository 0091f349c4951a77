// When two cavers' names count as the same.
import unicode

// Names have the same key if they differ only in case, in spacing, or in characters that can't be
// seen. Those go first, since one may stand between a letter and its accent.
pub fn key_of(name: Str) -> Text {
  var visible = ""
  for c in name.chars {
    if not is_unseen(c) { visible.push_char(c) }
  }

  unicode.name_key(unicode.words(visible).join(" "))
}

fn is_unseen(c: Char) -> Bool {
  unicode.is_default_ignorable(c) or (unicode.category(c) is :control and not c.is_space())
}
