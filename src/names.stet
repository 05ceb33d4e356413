// Street names as people write them, and which of a town's names a written one can mean.
import text_search

// "N. Mill St (Old Town)" has the core "mill". Its other parts are in one standard spelling, and a
// sheet may leave any of them out.
pub data Name {
  text: Text,  // as it was written
  core: Text,
  direction_before: Text? = none,
  kind: Text? = none,
  direction_after: Text? = none,
  district: Text? = none,

  // With no kind that's listed here, the last word may still be one, as in Park Walk. This is the
  // core that the name would then have.
  stem: Text? = none,
}

// Returns none if the text has no words outside its brackets.
pub fn read(text: Str) -> Name? {
  (main, bracketed) = if text.ends_with(")") { text.cut_last('(') } else { (text, none) }
  var words = plain_words(main)
  if words.is_empty() { return none }
  if words.size > 1 and words[0] == "the" { _ = words.remove(0) }

  // One word is always left as the core, so North Street is a street called North.
  var name = Name { text: text.words().list().join(" "), core: "" }
  if words.size > 1 and direction(words[words.size - 1]) is some(letters) {
    name.direction_after = letters
    _ = words.pop()
  }

  if words.size > 1 and street_kind(words[words.size - 1]) is some(kind) {
    name.kind = kind
    _ = words.pop()
  }

  if words.size > 1 and name.kind is none {
    start = if words.size > 2 and direction(words[0]) is not none { 1 } else { 0 }
    name.stem = core_of(words[start..words.size - 1])
  }

  if words.size > 1 and direction(words[0]) is some(letters) {
    name.direction_before = letters
    _ = words.remove(0)
  }

  name.core = core_of(words)
  name.district = bracketed.map(district => plain_words(district).join(" "))
  name
}

fn core_of(words: [Text]) -> Text { words.map(word => standard_word(word)).join(" ") }

// Splits a name into words without case, accents or punctuation.
fn plain_words(text: Str) -> List<Text> {
  var plain = ""
  for char in text_search.fold(text).chars {
    if char is '\'' | '’' { continue }
    plain.push_char(if char is '.' | ',' | '-' | '(' | ')' or char.is_space() { ' ' } else { char })
  }

  plain.words().map(word => copy word)
}

table direction(word: Str) -> Text? {
  "n" or "north"      => "north"
  "s" or "south"      => "south"
  "e" or "east"       => "east"
  "w" or "west"       => "west"
  "ne" or "northeast" => "northeast"
  "nw" or "northwest" => "northwest"
  "se" or "southeast" => "southeast"
  "sw" or "southwest" => "southwest"
  else                => none
}

table street_kind(word: Str) -> Text? {
  "alley" or "aly"          => "alley"
  "avenue" or "ave" or "av" => "avenue"
  "boulevard" or "blvd"     => "boulevard"
  "circle" or "cir"         => "circle"
  "close" or "cl"           => "close"
  "court" or "ct"           => "court"
  "crescent" or "cres"      => "crescent"
  "drive" or "dr"           => "drive"
  "highway" or "hwy"        => "highway"
  "lane" or "ln"            => "lane"
  "parkway" or "pkwy"       => "parkway"
  "place" or "pl"           => "place"
  "road" or "rd"            => "road"
  "square" or "sq"          => "square"
  "street" or "st"          => "street"
  "terrace" or "ter"        => "terrace"
  "trail" or "trl"          => "trail"
  "way"                     => "way"
  else                      => none
}

fn standard_word(word: Str) -> Text {
  match word {
    "saint" => "st"
    "mount" => "mt"
    "first" => "1st"
    "second" => "2nd"
    "third" => "3rd"
    "fourth" => "4th"
    "fifth" => "5th"
    "sixth" => "6th"
    "seventh" => "7th"
    "eighth" => "8th"
    "ninth" => "9th"
    "tenth" => "10th"
    "eleventh" => "11th"
    "twelfth" => "12th"
    else => word
  }
}

// Returns whether someone who wrote this name could have meant `known`, by leaving parts out.
pub fn Name.could_mean(self, known: Name) -> Bool {
  (@core == known.core or (known.stem is some(stem) and @core == stem))
    and (@direction_before is none or @direction_before == known.direction_before)
    and (@kind is none or @kind == known.kind)
    and (@direction_after is none or @direction_after == known.direction_after)
    and (@district is none or @district == known.district)
}

// Returns whether this is all of `known`, apart from its district.
pub fn Name.spells_out(self, known: Name) -> Bool {
  @core == known.core
    and @could_mean(known)
    and @direction_before == known.direction_before
    and @kind == known.kind
    and @direction_after == known.direction_after
}

// Positions are in the list of names that was searched.
pub type Found = one(Size) | several(List<Size>) | nothing

// A name that's spelled out beats the longer ones that it's part of, since otherwise no sheet could
// name Main Street in a town that also has North Main Street.
pub spec fn is_candidate(written: Name, name: Name, known: [Name]) -> Bool {
  written.spells_out(name)
    or (written.could_mean(name) and every other in known { not written.spells_out(other) })
}

pub fn find(written: Name, known: [Name]) -> Found {
  // A name is never settled by a guess: it finds one street only if no other is a candidate.
  claim match result {
    :one(found) => found < known.size
      and every at in 0..known.size { is_candidate(written, known[at], known) == (at == found) }
    :several(found) => found.size >= 2
      and every at in 0..known.size { is_candidate(written, known[at], known) == found.has(at) }
    :nothing => every name in known { not written.could_mean(name) }
  }

  is_spelled_out = known.any(name => written.spells_out(name))
  var found = List<Size>()
  for at, name in known {
    if written.spells_out(name) or (written.could_mean(name) and not is_spelled_out) {
      found.push(at)
    }
  }

  match found.size {
    0 => :nothing
    1 => :one(found[0])
    else => :several(found)
  }
}
