// The characters that can make the rest of a sentence read backwards.

// These are Unicode's embeddings, overrides and isolates, and the characters that end them.
pub fn turns_text(c: Char) -> Bool { c is '\u{202a}'..='\u{202e}' | '\u{2066}'..='\u{2069}' }
