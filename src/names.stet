// Street names as people write them, and which of a town's names a written one can mean.
import text_search

// "N. Mill St" has the core "mill". Its other parts are in one standard spelling, and a sheet may
// leave any of them out.
pub data Parts {
  core: Text,
  direction_before: Text? = none,
  kind: Text? = none,
  direction_after: Text? = none,
}

pub data Name {
  text: Text,  // as it was written
  parts: Parts,
  district: Text?,    // as in "Mill Street (Old Town)"
  is_landmark: Bool,  // It has a "the" and no kind, as "the bridge" and "The Green" do.

  // Leaving parts out can change the core, as when Park West Drive becomes Park West, which reads
  // as Park with a direction. These are the shortened names that have another core.
  short_forms: List<Parts>,
}

// Returns none if the text has no words outside its brackets.
pub fn read(text: Str) -> Name? {
  (main, bracketed) = if text.ends_with(")") { text.cut_last('(') } else { (text, none) }
  var words = plain_words(main)
  if words.is_empty() { return none }
  has_the = words.size > 1 and words[0] == "the"
  if has_the { _ = words.remove(0) }

  parts = split(words)
  Name {
    text: text.words().list().join(" "),
    district: bracketed.map(district => plain_words(district).join(" ")),
    is_landmark: has_the and parts.kind is none,
    short_forms: shorten(words, parts).filter(form => form.core != parts.core),
    parts,
  }
}

// One word is always left as the core, so North Street is a street called North.
fn split(take words: List<Text>) -> Parts {
  var parts = Parts { core: "" }
  if words.size > 1 and direction(words[words.size - 1]) is some(letters) {
    parts.direction_after = letters
    _ = words.pop()
  }

  if words.size > 1 and street_kind(words[words.size - 1]) is some(kind) {
    parts.kind = kind
    _ = words.pop()
  }

  if words.size > 1 and direction(words[0]) is some(letters) {
    parts.direction_before = letters
    _ = words.remove(0)
  }

  parts.core = words.map(word => standard_word(word)).join(" ")
  parts
}

// Returns how a name reads with each choice of its parts left out. With no kind that's listed here,
// the last word may still be one, as in Park Walk.
fn shorten(words: [Text], parts: Parts) -> List<Parts> {
  start = if parts.direction_before is none { 0 } else { 1 }
  end = if parts.direction_after is none { words.size } else { words.size - 1 }
  var forms = List<Parts>()
  for first in 0..=start {
    for last in max(end - 1, first + 1)..=end {
      for after in [words[end..], []] { _ = forms.push_unique(split(words[first..last] + after)) }
    }
  }

  forms
}

// Splits a name into words without case, accents or punctuation.
fn plain_words(text: Str) -> List<Text> {
  var plain = ""
  for char in text_search.fold(text).chars {
    if char is '\'' | '’' { continue }
    plain.push_char(if char is '.' | ',' | '-' | '(' | ')' or char.is_space() { ' ' } else { char })
  }

  plain.words().map(word => copy word)
}

table direction(word: Str) -> Text? {
  "n" or "north"      => "north"
  "s" or "south"      => "south"
  "e" or "east"       => "east"
  "w" or "west"       => "west"
  "ne" or "northeast" => "northeast"
  "nw" or "northwest" => "northwest"
  "se" or "southeast" => "southeast"
  "sw" or "southwest" => "southwest"
  else                => none
}

table street_kind(word: Str) -> Text? {
  "alley" or "aly"          => "alley"
  "avenue" or "ave" or "av" => "avenue"
  "boulevard" or "blvd"     => "boulevard"
  "circle" or "cir"         => "circle"
  "close" or "cl"           => "close"
  "court" or "ct"           => "court"
  "crescent" or "cres"      => "crescent"
  "drive" or "dr"           => "drive"
  "highway" or "hwy"        => "highway"
  "lane" or "ln"            => "lane"
  "parkway" or "pkwy"       => "parkway"
  "place" or "pl"           => "place"
  "road" or "rd"            => "road"
  "square" or "sq"          => "square"
  "street" or "st"          => "street"
  "terrace" or "ter"        => "terrace"
  "trail" or "trl"          => "trail"
  "way"                     => "way"
  else                      => none
}

fn standard_word(word: Str) -> Text {
  match word {
    "saint" => "st"
    "mount" => "mt"
    "first" => "1st"
    "second" => "2nd"
    "third" => "3rd"
    "fourth" => "4th"
    "fifth" => "5th"
    "sixth" => "6th"
    "seventh" => "7th"
    "eighth" => "8th"
    "ninth" => "9th"
    "tenth" => "10th"
    "eleventh" => "11th"
    "twelfth" => "12th"
    else => word
  }
}

// Returns whether someone who wrote this name could have meant `known`, by leaving parts out.
pub fn Name.could_mean(self, known: Name) -> Bool {
  claim result == is_short_for(self, known)

  if @is_landmark and not known.is_landmark and @leaves_out_kind(known) { return false }

  fits = if @parts.core == known.parts.core {
    is_same_or_left_out(@parts.direction_before, known.parts.direction_before)
      and is_same_or_left_out(@parts.kind, known.parts.kind)
      and is_same_or_left_out(@parts.direction_after, known.parts.direction_after)
  } else {
    known.short_forms.has(@parts)
  }

  fits and is_same_or_left_out(@district, known.district)
}

// With no kind that's listed here, the last word of `known` counts as one.
fn Name.leaves_out_kind(self, known: Name) -> Bool {
  @parts.kind != known.parts.kind or not known.parts.core.ends_with(@parts.core)
}

// Returns whether this is all of `known`, apart from its district or a "the".
pub fn Name.spells_out(self, known: Name) -> Bool {
  claim result == is_full_name(self, known)

  @parts == known.parts and is_same_or_left_out(@district, known.district)
}

fn is_same_or_left_out(written: Text?, known: Text?) -> Bool { written is none or written == known }

// Positions are in the list of names that was searched.
pub type Found = one(Size) | several(List<Size>) | nothing

// The claims say in their own terms when names match, so that they don't share a slip in
// `could_mean` or `spells_out`.
type Detail = direction_before | kind | direction_after | district

spec fn Name.detail(self, detail: Detail) -> Text? {
  match detail {
    :direction_before => @parts.direction_before
    :kind => @parts.kind
    :direction_after => @parts.direction_after
    :district => @district
  }
}

// Whether `written` gives a detail that the name lacks, or gives differently.
spec fn contradicts(written: Name, name: Name, detail: Detail) -> Bool {
  written.detail(detail) is some(given) and name.detail(detail) != some(given)
}

spec fn is_full_name(written: Name, name: Name) -> Bool {
  opaque
  written.parts == name.parts and not contradicts(written, name, :district)
}

spec fn is_short_for(written: Name, name: Name) -> Bool {
  opaque
  keeps_kind =
    written.detail(:kind) == name.detail(:kind) and name.parts.core.ends_with(written.parts.core)
  if written.is_landmark and not (name.is_landmark or keeps_kind) {
    false
  } else if written.parts.core == name.parts.core {
    every detail in Detail.all { not contradicts(written, name, detail) }
  } else {
    name.short_forms.has(written.parts) and not contradicts(written, name, :district)
  }
}

// A name that's spelled out beats the longer ones that it's part of, since otherwise no sheet could
// name Main Street in a town that also has North Main Street. But "Green" doesn't beat Green Lane,
// since a sheet can say "The Green".
spec fn is_decisive(written: Name, name: Name) -> Bool {
  is_full_name(written, name) and if name.is_landmark { written.is_landmark } else { true }
}

pub spec fn is_candidate(written: Name, name: Name, known: [Name]) -> Bool {
  is_full_name(written, name)
    or (is_short_for(written, name) and every other in known { not is_decisive(written, other) })
}

pub fn find(written: Name, known: [Name]) -> Found {
  // A name is never settled by a guess: it finds one street only if no other is a candidate.
  claim match result {
    :one(found) => found < known.size
      and every at in 0..known.size { is_candidate(written, known[at], known) == (at == found) }
    :several(found) => found.size >= 2
      and every at in 0..known.size { is_candidate(written, known[at], known) == found.has(at) }
    :nothing => every name in known { not is_short_for(written, name) }
  }

  // Main Street NW is never taken for Main Street SW, nor Main Terrace for Main Trail.
  claim if result is :one(found) and written.parts.core == known[found].parts.core {
    every detail in Detail.all { not contradicts(written, known[found], detail) }
  }

  // Nor is "the bridge" ever taken for Bridge Street.
  claim if result is :one(found) and written.is_landmark and not known[found].is_landmark {
    known[found].parts.kind == written.parts.kind
  }

  is_spelled_out =
    known.any(name => written.spells_out(name) and (written.is_landmark or not name.is_landmark))
  var found = List<Size>()
  for at, name in known {
    invariant every i in found { i < at and is_candidate(written, known[i], known) }
    invariant every i in 0..at {
      if is_candidate(written, known[i], known) { found.has(i) }
    }

    if written.spells_out(name) or (not is_spelled_out and written.could_mean(name)) {
      found.push(at)
    }
  }

  match found.size {
    0 => :nothing
    1 => :one(found[0])
    else => :several(found)
  }
}
