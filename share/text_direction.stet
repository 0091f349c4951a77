// The characters that can make the rest of a sentence read backwards.

// These are Unicode's embeddings, overrides and isolates, and the characters that end them.
pub fn turns_text(c: Char) -> Bool { c is '\u{202a}'..='\u{202e}' | '\u{2066}'..='\u{2069}' }

// An earlier release may have saved them in a name, so a sentence that has one goes through this.
pub fn forwards(text: Str) -> Text {
  var kept = ""
  for c in text.chars {
    if not turns_text(c) { kept.push_char(c) }
  }

  kept
}
