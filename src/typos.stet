// Tells whether one name looks like a slip for another. This only ever makes suggestions.
import ./names { Name }

// Returns the number of slips between two names, or none if they aren't alike.
pub fn between(written: Name, known: Name) -> Int? {
  if written.could_mean(known) { return 0 }

  a = written.parts.core
  b = known.parts.core

  // An extra word may be a misspelled kind, as in "Mill Stret".
  if adds_words(a, b) or adds_words(b, a) { return 1 }

  shorter = min(a.size, b.size)
  allowed = if shorter >= 8 { 2 } else if shorter >= 3 { 1 } else { 0 }
  for typos in 0..=allowed {
    if is_within(a.bytes, b.bytes, typos) { return typos }
  }

  none
}

// Returns the names that are like `written`, closest first.
pub fn similar(written: Name, known: [Name]) -> List<Text> {
  var found = List<(Int, Text)>()
  for name in known {
    if between(written, name) is some(typos) { found.push((typos, name.text)) }
  }

  found.sorted().map(((_, text)) => text)
}

fn adds_words(longer: Str, shorter: Str) -> Bool {
  longer.get(shorter.size) == ' ' and longer.starts_with(shorter)
}

// A typo adds, drops or changes a letter, or swaps two neighbors.
fn is_within(a: [u8], b: [u8], typos: Size) -> Bool {
  if (a.size - b.size).abs() > typos { return false }

  var at = 0
  while at < a.size and at < b.size and a[at] == b[at] { at += 1 }
  if at == a.size or at == b.size { return true }
  if typos == 0 { return false }

  is_swap = a.get(at + 1) == b[at] and b.get(at + 1) == a[at]
  is_within(a[at + 1..], b[at + 1..], typos - 1)
    or is_within(a[at + 1..], b[at..], typos - 1)
    or is_within(a[at..], b[at + 1..], typos - 1)
    or (is_swap and is_within(a[at + 2..], b[at + 2..], typos - 1))
}
