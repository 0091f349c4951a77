// What a name or a task may have in it, when two names count as the same, and how a saved one is
// shown. Their types only limit their lengths, since an earlier release accepted any characters,
// and what it saved has to open and may stay as it is.
import calls
import unicode

// ## New names and tasks

pub fn check_name(name: Str) {
  if name_problem(name) is some(problem) { fail calls.invalid(problem, field: "name") }
}

pub fn check_task(task: Str) {
  if task_problem(task) is some(problem) { fail calls.invalid(problem, field: "task") }
}

pub fn name_problem(name: Str) -> Text? {
  if name.chars.any(turns_text) { return text_is_turned }
  if name.chars.all(is_blank) { "Enter a name that can be seen." } else { none }
}

// A task is optional, so it may be blank.
pub fn task_problem(task: Str) -> Text? {
  if task.chars.any(turns_text) { text_is_turned } else { none }
}

const text_is_turned =
  "That has a hidden character that changes the direction of text. Type it again, without pasting."

// ## Namesakes

// Names have the same key if they differ only in case, in spacing, or in characters that can't be
// seen. Those go first, since one may stand between a letter and its accent.
pub fn namesake_key(name: Str) -> Text {
  var visible = ""
  for c in name.chars {
    if not is_unseen(c) { visible.push_char(c) }
  }

  unicode.name_key(unicode.words(visible).join(" "))
}

// ## Saved names

// Leaves out the characters that turn text around, which an earlier release may have saved.
pub fn forwards(text: Str) -> Text {
  var kept = ""
  for c in text.chars {
    if not turns_text(c) { kept.push_char(c) }
  }

  kept
}

// ## Kinds of character

// These can make the rest of a sentence read backwards. They're Unicode's embeddings, overrides and
// isolates, and the characters that end them.
fn turns_text(c: Char) -> Bool { c is '\u{202a}'..='\u{202e}' | '\u{2066}'..='\u{2069}' }

fn is_unseen(c: Char) -> Bool {
  unicode.is_default_ignorable(c) or (unicode.category(c) is :control and not c.is_space())
}

// U+2800 is the Braille cell with no dots.
fn is_blank(c: Char) -> Bool { c.is_space() or c == '\u{2800}' or is_unseen(c) }
