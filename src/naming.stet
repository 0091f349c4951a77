// What a new name or task may have in it. This isn't in their types, since an earlier release's
// have to open, and may stay as they are.
import calls
import ../share/text_direction { turns_text }
import ./caver_names

pub fn check_name(name: Str) {
  if name_problem(name) is some(problem) { fail calls.invalid(problem, field: "name") }
}

pub fn check_task(task: Str) {
  if task_problem(task) is some(problem) { fail calls.invalid(problem, field: "task") }
}

pub fn name_problem(name: Str) -> Text? {
  if task_problem(name) is some(problem) { return problem }
  is_blank = caver_names.key_of(name.replace(blank_braille, "")).is_empty()
  if is_blank { "Enter a name that can be seen." } else { none }
}

pub fn task_problem(task: Str) -> Text? {
  if not task.chars.any(turns_text) { return none }
  "That has a hidden character that changes the direction of text. Type it again, without pasting."
}

const blank_braille = "\u{2800}"
