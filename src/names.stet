// Street names as people write them, and which of a town's names a written one can mean.
import text_search

// "N. Mill St" has the core "mill". Its other parts are in one standard spelling, and a sheet may
// leave any of them out.
pub data Parts {
  core: Text,
  direction_before: Text? = none,
  kind: Text? = none,
  direction_after: Text? = none,
}

pub data Name {
  text: Text,  // as it was written
  parts: Parts,
  district: Text?,    // as in "Mill Street (Old Town)"
  is_landmark: Bool,  // It has a "the" and no kind, as "the bridge" and "The Green" do.

  // Leaving parts out can change the core, as when Park West Drive becomes Park West, which reads
  // as Park with a direction. These are the shortened names that have another core.
  short_forms: List<Parts>,
}

// Returns none if the text has no words outside its brackets.
pub fn read(text: Str) -> Name? {
  (main, bracketed) = if text.ends_with(")") { text.cut_last('(') } else { (text, none) }
  var words = plain_words(main)
  if words.is_empty() { return none }
  has_the = words.size > 1 and words[0] == "the"
  if has_the { _ = words.remove(0) }

  words = join_pairs(words)
  parts = split(words)
  Name {
    text: text.words().list().join(" "),
    district: bracketed.map(district => standard_district(district)),
    is_landmark: has_the and parts.kind is none,
    short_forms: readings(words, parts)
      .flat_map(reading => shorten(reading))
      .filter(form => form.core != parts.core),
    parts,
  }
}

// Makes one word of "N.W." or "Twenty-First".
fn join_pairs(take words: List<Text>) -> List<Text> {
  var at = 0
  while at + 1 < words.size {
    if as_one_word(words[at], words[at + 1]) is some(word) and not may_be_two_parts(words, at) {
      words[at] = word
      _ = words.remove(at + 1)
    }

    at += 1
  }

  words
}

fn as_one_word(first: Str, second: Str) -> Text? {
  if tens.find(first) is some(ten) and ordinals[..9].find(second) is some(unit) {
    return in_digits(21 + 10 * ten + unit)
  }

  direction("{try direction(first)}{try direction(second)}")
}

// Of two directions in a row, one may belong to the core, as in "Avenue N West", "N E Street" and
// "North West End Road".
fn may_be_two_parts(words: [Text], at: Int) -> Bool {
  if direction(words[at]) is none { return false }
  match at {
    0 => words[1].size > 1 or not split(words).core.has(' ')
    1 => street_kind(words[0]) is not none
    else => false
  }
}

// Returns the words of a name, and any other way to take them. "North West Main Street" may have
// one direction, and "Avenue A" may start with its kind, which can then be left out.
fn readings(words: [Text], parts: Parts) -> List<List<Text>> {
  var found: List<List<Text>> = [words]
  if words.size > 2 and as_one_word(words[0], words[1]) is some(word) {
    found.push([word] + words[2..])
  }

  start = if parts.direction_before is none { 0 } else { 1 }
  if parts.kind is none
      and words[start..] is [kind, label, ..]
      and street_kind(kind) is not none
      and (label.size == 1 or label.to_int() is not none) {
    found.push(words[..start] + words[start + 1..])
  }

  found
}

// One word is always left as the core, so North Street is a street called North.
fn split(take words: List<Text>) -> Parts {
  var parts = Parts { core: "" }
  if words.size > 1 and direction(words[words.size - 1]) is some(letters) {
    parts.direction_after = letters
    _ = words.pop()
  }

  if words.size > 1 and street_kind(words[words.size - 1]) is some(kind) {
    parts.kind = kind
    _ = words.pop()
  }

  if words.size > 1 and direction(words[0]) is some(letters) {
    parts.direction_before = letters
    _ = words.remove(0)
  }

  parts.core = List.filled_by(words.size, at => standard_word(words, at)).join(" ")
  parts
}

// Returns how a name reads with each choice of its parts left out. With no kind that's listed here,
// the last word may still be one, as in Park Walk.
fn shorten(words: [Text]) -> List<Parts> {
  parts = split(words)
  start = if parts.direction_before is none { 0 } else { 1 }
  end = if parts.direction_after is none { words.size } else { words.size - 1 }
  var forms = List<Parts>()
  for first in 0..=start {
    for last in max(end - 1, first + 1)..=end {
      for after in [words[end..], []] { _ = forms.push_unique(split(words[first..last] + after)) }
    }
  }

  forms
}

// Splits a name into words without case, accents or punctuation.
fn plain_words(text: Str) -> List<Text> {
  var plain = ""
  for char in text_search.fold(text).chars {
    if char is '\'' | '’' { continue }
    is_gap = char is '.' | ',' | '(' | ')' | '-' | '‐'..='—' or char.is_space()
    plain.push_char(if is_gap { ' ' } else { char })
  }

  plain.words().map(word => copy word)
}

table direction(word: Str) -> Text? {
  "n" or "north"      => "north"
  "s" or "south"      => "south"
  "e" or "east"       => "east"
  "w" or "west"       => "west"
  "ne" or "northeast" => "northeast"
  "nw" or "northwest" => "northwest"
  "se" or "southeast" => "southeast"
  "sw" or "southwest" => "southwest"
  else                => none
}

// A single letter may be a name of its own, in a district or as a whole core. So E Street isn't
// East Street, though NW Highway is Northwest Highway.
fn direction_unless_letter(word: Str) -> Text? {
  if word.size > 1 { direction(word) } else { none }
}

table street_kind(word: Str) -> Text? {
  "alley" or "aly"          => "alley"
  "avenue" or "ave" or "av" => "avenue"
  "boulevard" or "blvd"     => "boulevard"
  "circle" or "cir"         => "circle"
  "close" or "cl"           => "close"
  "court" or "ct"           => "court"
  "crescent" or "cres"      => "crescent"
  "drive" or "dr"           => "drive"
  "highway" or "hwy"        => "highway"
  "lane" or "ln"            => "lane"
  "parkway" or "pkwy"       => "parkway"
  "place" or "pl"           => "place"
  "road" or "rd"            => "road"
  "square" or "sq"          => "square"
  "street" or "st"          => "street"
  "terrace" or "ter"        => "terrace"
  "trail" or "trl"          => "trail"
  "way"                     => "way"
  else                      => none
}

// Returns the one spelling of a word of a core. "St" is a saint at the start.
fn standard_word(core: [Text], at: Int) -> Text {
  word = core[at]
  if word is "saint" | "st" {
    return if at == 0 { "st" } else { "street" }
  }

  if word == "mount" { return "mt" }
  if ordinals.find(word) is some(index) { return in_digits(index + 1) }
  if round_ordinals.find(word) is some(index) { return in_digits(20 + 10 * index) }
  as_direction = if core.size > 1 { direction(word) } else { direction_unless_letter(word) }
  as_direction else street_kind(word) else word
}

// "(NW end)" is "(Northwest end)".
fn standard_district(district: Str) -> Text {
  plain_words(district).map(word => direction_unless_letter(word) else word).join(" ")
}

const ordinals: List<Text> = [
  "first", "second", "third", "fourth", "fifth", "sixth", "seventh", "eighth", "ninth", "tenth",
  "eleventh", "twelfth", "thirteenth", "fourteenth", "fifteenth", "sixteenth", "seventeenth",
  "eighteenth", "nineteenth",
]

const round_ordinals: List<Text> = [
  "twentieth", "thirtieth", "fortieth", "fiftieth", "sixtieth", "seventieth", "eightieth",
  "ninetieth",
]

const tens: List<Text> = [
  "twenty", "thirty", "forty", "fifty", "sixty", "seventy", "eighty", "ninety",
]

fn in_digits(ordinal: Int) -> Text {
  match if ordinal / 10 == 1 { 0 } else { ordinal % 10 } {
    1 => "{ordinal}st"
    2 => "{ordinal}nd"
    3 => "{ordinal}rd"
    else => "{ordinal}th"
  }
}

// Returns whether someone who wrote this name could have meant `known`, by leaving parts out.
pub fn Name.could_mean(self, known: Name) -> Bool {
  claim result == is_short_for(self, known)

  if @is_landmark and not known.is_landmark and @leaves_out_kind(known) { return false }

  fits = if @parts.core == known.parts.core {
    is_same_or_left_out(@parts.direction_before, known.parts.direction_before)
      and is_same_or_left_out(@parts.kind, known.parts.kind)
      and is_same_or_left_out(@parts.direction_after, known.parts.direction_after)
  } else {
    known.short_forms.has(@parts)
  }

  fits and is_same_or_left_out(@district, known.district)
}

// With no kind that's listed here, the last word of `known` counts as one.
fn Name.leaves_out_kind(self, known: Name) -> Bool {
  @parts.kind != known.parts.kind or not known.parts.core.ends_with(@parts.core)
}

// Returns whether this is all of `known`, apart from its district or a "the".
pub fn Name.spells_out(self, known: Name) -> Bool {
  claim result == is_full_name(self, known)

  @parts == known.parts and is_same_or_left_out(@district, known.district)
}

fn is_same_or_left_out(written: Text?, known: Text?) -> Bool { written is none or written == known }

// Positions are in the list of names that was searched.
pub type Found = one(Size) | several(List<Size>) | nothing

// The claims say in their own terms when names match, so that they don't share a slip in
// `could_mean` or `spells_out`.
type Detail = direction_before | kind | direction_after | district

spec fn Name.detail(self, detail: Detail) -> Text? {
  match detail {
    :direction_before => @parts.direction_before
    :kind => @parts.kind
    :direction_after => @parts.direction_after
    :district => @district
  }
}

// Whether `written` gives a detail that the name lacks, or gives differently.
spec fn contradicts(written: Name, name: Name, detail: Detail) -> Bool {
  written.detail(detail) is some(given) and name.detail(detail) != some(given)
}

spec fn is_full_name(written: Name, name: Name) -> Bool {
  opaque
  written.parts == name.parts and not contradicts(written, name, :district)
}

spec fn is_short_for(written: Name, name: Name) -> Bool {
  opaque
  keeps_kind =
    written.detail(:kind) == name.detail(:kind) and name.parts.core.ends_with(written.parts.core)
  if written.is_landmark and not (name.is_landmark or keeps_kind) {
    false
  } else if written.parts.core == name.parts.core {
    every detail in Detail.all { not contradicts(written, name, detail) }
  } else {
    name.short_forms.has(written.parts) and not contradicts(written, name, :district)
  }
}

// A name that's spelled out beats the longer ones that it's part of, since otherwise no sheet could
// name Main Street in a town that also has North Main Street. But "Green" doesn't beat Green Lane,
// since a sheet can say "The Green".
spec fn is_decisive(written: Name, name: Name) -> Bool {
  is_full_name(written, name) and if name.is_landmark { written.is_landmark } else { true }
}

pub spec fn is_candidate(written: Name, name: Name, known: [Name]) -> Bool {
  is_full_name(written, name)
    or (is_short_for(written, name) and every other in known { not is_decisive(written, other) })
}

pub fn find(written: Name, known: [Name]) -> Found {
  // A name is never settled by a guess: it finds one street only if no other is a candidate.
  claim match result {
    :one(found) => found < known.size
      and every at in 0..known.size { is_candidate(written, known[at], known) == (at == found) }
    :several(found) => found.size >= 2
      and every at in 0..known.size { is_candidate(written, known[at], known) == found.has(at) }
    :nothing => every name in known { not is_short_for(written, name) }
  }

  // Main Street NW is never taken for Main Street SW, nor Main Terrace for Main Trail.
  claim if result is :one(found) and written.parts.core == known[found].parts.core {
    every detail in Detail.all { not contradicts(written, known[found], detail) }
  }

  // Nor is "the bridge" ever taken for Bridge Street.
  claim if result is :one(found) and written.is_landmark and not known[found].is_landmark {
    known[found].parts.kind == written.parts.kind
  }

  is_spelled_out =
    known.any(name => written.spells_out(name) and (written.is_landmark or not name.is_landmark))
  var found = List<Size>()
  for at, name in known {
    invariant every i in found { i < at and is_candidate(written, known[i], known) }
    invariant every i in 0..at {
      if is_candidate(written, known[i], known) { found.has(i) }
    }

    if written.spells_out(name) or (not is_spelled_out and written.could_mean(name)) {
      found.push(at)
    }
  }

  match found.size {
    0 => :nothing
    1 => :one(found[0])
    else => :several(found)
  }
}
