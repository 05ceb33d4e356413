// Takes apart the English phrases of the town file and the route sheets. Keywords are given in
// lower case and match in any case, and the text is expected to be from `lines`.
import unicode

pub data Line { number: Int, text: Text }

pub fn Line.is_comment(self) -> Bool { @text.starts_with("#") }

// Returns the lines that aren't blank or comments, with one space between their words.
pub fn lines(file: Str) -> List<Line> {
  lines_and_comments(file).filter(line => not line.is_comment())
}

pub fn lines_and_comments(file: Str) -> List<Line> {
  plain = without_invisibles(file).replace("\r\n", "\n").replace("\r", "\n")
  var found = List<Line>()
  for index, line in plain.lines() {
    text = unicode.words(line).join(" ")
    if text.is_empty() { continue }
    found.push(Line { number: index + 1, text })
  }

  found
}

// Drops the zero-width spaces and byte order marks that pasting text or joining files can leave.
pub fn without_invisibles(text: Str) -> Text {
  text.replace("\u{200b}", "").replace("\u{feff}", "")
}

// Returns what follows `keywords`, if the text starts with them as whole words.
pub fn after(text: Str, keywords: Str) -> Text? {
  if not text.lower_ascii().starts_with("{keywords} ") { return none }
  text[keywords.size + 1..]
}

// Returns what's on each side of the first `keyword` that has words on both sides.
pub fn around(text: Str, keyword: Str) -> (Text, Text)? {
  at = try text.lower_ascii().find_bytes(" {keyword} ")
  (text[..at], text[at + keyword.size + 2..])
}

// Takes off the full stops that the text ends with, and any spaces among them.
pub fn without_stops(text: Str) -> Str { text.trim_end_chars(ascii_set(". ")) }

pub fn clauses(text: Str) -> List<Text> { text.split(',').map(clause => copy clause.trim()) }

// Joins the choices as in "a, b or c".
pub fn either(choices: [Text]) -> Text { list(choices, "or") }

// Joins the items as in "a, b and c".
pub fn list(items: [Text], conjunction: Str) -> Text {
  require not items.is_empty()

  last = items.size - 1
  if last == 0 { items[0] } else { "{items[..last].join(", ")} {conjunction} {items[last]}" }
}

// Why a phrase was refused, for whoever wrote it.
pub data Unreadable { why: Text }

pub data Mistake { line_number: Int, why: Text }

pub fn Unreadable.at(self, line_number: Int) -> Mistake { Mistake { line_number, why: @why } }

// A file is refused with all of its mistakes, in order, so that they can be mended in one go.
pub data BadFile { mistakes: List<Mistake> }

pub fn refuse_any(mistakes: [Mistake]) {
  if mistakes.is_empty() { return }
  fail BadFile { mistakes: mistakes.sorted_by(mistake => mistake.line_number) }
}

test "comments and blank lines are skipped, and the rest keep their numbers" {
  expect lines("\u{feff}# note\r\n\r\n  a \t b\u{a0}c\r\n") == [Line { number: 3, text: "a b c" }]
}

test "keywords are whole words in any case" {
  expect after("Truck Big", "truck") == "Big"
  expect after("Trucking Lane", "truck") is none
  expect around("Toll Road TO Stop to Shop", "to") is some(("Toll Road", "Stop to Shop"))
  expect around("Toll Road to", "to") is none
}
