// Which characters are refused. src/refused_names.tests tries each place where a name is typed.
import random

// Joiners, direction marks, variation selectors, fillers, tags and control characters.
pub const unseen: List<(Int, Int)> = [
  (0x0, 0x8), (0x7f, 0x84), (0xad, 0xad), (0x34f, 0x34f), (0x61c, 0x61c), (0x115f, 0x1160),
  (0x180b, 0x180f), (0x200b, 0x200f), (0x202a, 0x202e), (0x2060, 0x206f), (0x3164, 0x3164),
  (0xfe00, 0xfe0f), (0xfeff, 0xfeff), (0xffa0, 0xffa0), (0xe0020, 0xe007f), (0xe0100, 0xe01ef),
]

const turning = "\u{202a}\u{202b}\u{202c}\u{202d}\u{202e}\u{2066}\u{2067}\u{2068}\u{2069}"

test "of all characters, just the nine that turn text around are refused within a name or a task" {
  set_time_limit(120s)
  var in_names = "", in_tasks = ""
  for code in 0..0x110000 {
    c = Char.of(code) else continue
    if name_problem("A{c}b") is not none { in_names.push_char(c) }
    if task_problem("{c}") is not none { in_tasks.push_char(c) }
  }

  expect in_names == turning and in_tasks == turning
}

test "a name of only spaces and characters that can't be seen is refused, and one letter saves it" (
  seed: u64,
) {
  var rng = random.new(seed), name = ""
  blanks = unseen + [
    (0x9, 0xd), (0x20, 0x20), (0xa0, 0xa0), (0x2000, 0x200a), (0x2028, 0x2029), (0x2800, 0x2800),
    (0x3000, 0x3000),
  ]
  for _ in 0..1 + rng.below(6) {
    (first, last) = blanks[rng.below(blanks.size)]
    c = Char.of(first + rng.below(last - first + 1)) else never
    if not turning.contains("{c}") { name.push_char(c) }
  }

  expect name_problem(name) == "Enter a name that can be seen."
  for seen in ["ë", "ل", "7", "\u{2801}", "🦴"] {
    expect name_problem("{name}{seen}{name}") is none
  }
}
