// Scatters full stops, odd spaces and invisible characters through a generated town's files.
import random

pub table Stops | text: Str {
  no_stop       | ""
  one           | "."
  three         | "..."
  spaced        | " ."
}

// Puts the stops, in turn, after the numbers, starts and ends in a file's ranges, and at the end of
// each limit, owed line and route line.
pub fn with_stops(file: Str, stops: [Stops; 7]) -> Text {
  var out = "", used = 0
  for line in file.lines() {
    if not (line.starts_with("limit ") or line.starts_with("owed ") or line.contains(" on ")) {
      out.add("{line}\n")
      continue
    }

    var is_in_range = false
    for written in line.words() {
      word = written.trim_suffix(",")
      if word is "from" | "between" | "except" { is_in_range = word != "except" }
      out.add(" {word}")
      if is_in_range and (word is "start" | "end" or word.to_int() is not none) {
        out.add(stops[used % 7].text)
        used += 1
      }

      if word != written {
        out.add(",")
        is_in_range = false
      }
    }

    out.add("{stops[used % 7].text}\n")
    used += 1
  }

  out
}

// All of Unicode's White_Space but CR and LF, which end a line.
pub const spaces: List<Char> = (
  " \t\u{b}\u{c}\u{85}\u{a0}\u{1680}\u{2000}\u{2001}\u{2002}\u{2003}\u{2004}\u{2005}\u{2006}"
    + "\u{2007}\u{2008}\u{2009}\u{200a}\u{2028}\u{2029}\u{202f}\u{205f}\u{3000}"
).char_list()

// Indents each line and swaps each space for one of any kind, and scatters invisible characters.
pub fn with_odd_spaces(file: Str, seed: u64) -> Text {
  var rng = random.new(seed), out = ""
  for char in " {file.replace("\n", " \n ")}".chars {
    if rng.below(8) == 0 { out.push_char(['\u{200b}', '\u{feff}'][rng.below(2)]) }
    out.push_char(if char == ' ' { spaces[rng.below(spaces.size)] } else { char })
  }

  out
}
