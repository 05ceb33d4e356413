// Tells whether one name looks like a slip for another. This only ever makes suggestions.
import ./names { Name }

pub fn resembles(written: Name, known: Name) -> Bool {
  a = written.core
  b = known.core
  shorter = min(a.size, b.size)
  allowed = if shorter >= 8 { 2 } else if shorter >= 3 { 1 } else { 0 }

  // An extra word may be a misspelled kind, as in "Mill Stret".
  is_within(a.bytes, b.bytes, allowed) or adds_words(a, b) or adds_words(b, a)
}

fn adds_words(longer: Str, shorter: Str) -> Bool {
  longer.get(shorter.size) == ' ' and longer.starts_with(shorter)
}

// A typo adds, drops or changes a letter, or swaps two neighbors.
fn is_within(a: [u8], b: [u8], typos: Size) -> Bool {
  if (a.size - b.size).abs() > typos { return false }

  var at = 0
  while at < a.size and at < b.size and a[at] == b[at] { at += 1 }
  if at == a.size or at == b.size { return true }
  if typos == 0 { return false }

  is_swap = a.get(at + 1) == b[at] and b.get(at + 1) == a[at]
  is_within(a[at + 1..], b[at + 1..], typos - 1)
    or is_within(a[at + 1..], b[at..], typos - 1)
    or is_within(a[at..], b[at + 1..], typos - 1)
    or (is_swap and is_within(a[at + 2..], b[at + 2..], typos - 1))
}
