fn name(text: Str) -> Name { read(text) else panic("the test's name has words") }

fn search(written: Str, known: [Str]) -> Found {
  find(name(written), known.map(text => name(text)))
}

test "case, accents, punctuation and abbreviations don't matter" {
  expect search("MILL ST.", ["Oak Lane", "Mill Street"]) == :one(1)
  expect search("1st Av", ["First Avenue"]) == :one(0)
  expect search("St Johns Rd", ["Saint John’s Road"]) == :one(0)
  expect search("n. penasco dr", ["North Peñasco Drive"]) == :one(0)
  expect search("bridge", ["the bridge"]) == :one(0)
}

test "a shortened name is found if only one street fits" {
  expect search("Mill", ["Oak Lane", "Mill Street"]) == :one(1)
  expect search("Main St", ["North Main Street", "Main Road"]) == :one(0)
}

test "a name that fits several streets is ambiguous" {
  expect search("Mill", ["Mill Street", "Oak Lane", "Mill Lane"]) == :several([0, 2])
  expect search("Main Street", ["North Main Street", "Main Street SW"]) == :several([0, 1])
  expect search("High St", ["High Street (Old Town)", "High Street (Docks)"]) == :several([0, 1])
}

test "a street of an unusual kind makes a short name ambiguous too" {
  expect search("Park", ["Park Lane", "Park Walk", "East Park Mews"]) == :several([0, 1, 2])
  expect search("North", ["North Street", "North Walk"]) == :several([0, 1])
  expect search("Park Walk", ["Park Lane", "Park Walk"]) == :one(1)
  expect search("Park Lane", ["Park Walk"]) == :nothing
}

test "a short name is ambiguous even if its words play other parts in one of the streets" {
  expect search("Park West", ["Park West Drive", "Park Avenue West"]) == :several([0, 1])
  expect search("Oak Ct", ["Oak Court Road", "North Oak Court"]) == :several([0, 1])
  expect search("Mill St", ["Mill Street Extension", "North Mill Street"]) == :several([0, 1])
  expect search("West End Rd", ["North West End Road", "West End Road East"]) == :several([0, 1])
}

test "a district or a full name settles it" {
  expect search("High (docks)", ["High Street (Old Town)", "High Street (Docks)"]) == :one(1)
  expect search("Main Street", ["North Main Street", "Main Street"]) == :one(1)
}

test "a part that differs is never overlooked" {
  expect search(each("Mill Road", "East Mill Street", "Mil Street", "Street"), ["Mill Street"])
    == :nothing
  expect search("Johns Walk", ["St Johns Walk"]) == :nothing
  expect search("E Street", ["East Street"]) == :nothing
}

test "a landmark isn't taken for the street that's named after it" {
  expect search("the bridge", [each("Bridge Street", "Bridge Walk")]) == :nothing
  expect search("the bridge", ["Bridge Street", "the bridge"]) == :one(1)
  expect search("the High Street", ["High Street"]) == :one(0)
}

test "a name without its The is a shortened name" {
  expect search("Green", ["The Green", "Green Lane"]) == :several([0, 1])
}

test "a name is ambiguous however its streets are spelled" {
  expect search("Main Street", ["N.W. Main Street", "N. Main Street"]) == :several([0, 1])
  expect search("Main Street", ["North West Main Street", "N. Main Street"]) == :several([0, 1])
  expect search("13th", ["Thirteenth Street", "13th Avenue"]) == :several([0, 1])
  expect search("Ave A", ["North Avenue A", "S Ave A"]) == :several([0, 1])
  expect search("A", ["Avenue A", "A Street"]) == :several([0, 1])
}

test "a street that's named by a letter keeps it" {
  expect search("N E St", ["North E Street", "South E Street"]) == :one(0)
  expect search("E St", ["N E St", "S E St"]) == :several([0, 1])
  expect search("Avenue N", ["Avenue N W", "Avenue N East"]) == :several([0, 1])
}

test "a name needs a word" { expect read(each("", " . ", "(Docks)")) is none }

test "any name finds itself" (text: Text) {
  if read(text) is some(written) { expect find(written, [written]) == :one(0) }
}

// Tries every spelling in `groups` against every other, each in the place of the * in `pattern`.
// Two spellings name the same street just when they're in the same group.
fn expect_only_synonyms_match(pattern: Str, groups: Str) {
  for written_group in groups.split(',') {
    for known_group in groups.split(',') {
      for written in written_group.words() {
        for known in known_group.words() {
          found = search(pattern.replace("*", written), [pattern.replace("*", known)])
          expected: Found = if written_group == known_group { :one(0) } else { :nothing }
          expect (written, known, found) == (written, known, expected)
        }
      }
    }
  }
}

test "no kind of street is taken for another" {
  expect_only_synonyms_match(each("Main *", "Main * Extension", "Old * 9"), """
    Alley Aly, Avenue Ave Av, Boulevard Blvd, Circle Cir, Close Cl, Court Ct, Crescent Cres,
    Drive Dr, Highway Hwy, Lane Ln, Parkway Pkwy, Place Pl, Road Rd, Square Sq, Street St,
    Terrace Ter, Trail Trl, Way, Walk, Mews
    """)
}

test "no direction is taken for another" {
  expect_only_synonyms_match(
    each("* Main Street", "Main Street *"),
    "North N, South S, East E, West W, Northeast NE, Northwest NW, Southeast SE, Southwest SW",
  )
}

test "a direction may be in two pieces, or inside a name" {
  expect_only_synonyms_match(
    each("* Main Street", "Main Street *", "Broadway *", "Park * Drive"),
    "North N., West W., Northeast NE N.E., Northwest NW N.W., SE S.E. S-E, SW S.W.",
  )
  expect_only_synonyms_match("Main Street *", "NW North-West, SE South–East, N, E, W")
}

test "a direction of two letters is its full word anywhere, but a lone letter is a name" {
  expect_only_synonyms_match(
    each(
      "*",
      "* Highway",
      "the * Road",
      "Old * Road",
      "South * Road",
      "* Road West",
      "* Rd (Hill)",
    ),
    "Northeast NE, Northwest NW, Southeast SE, Southwest SW",
  )
  expect_only_synonyms_match(
    each("*", "* Street", "South * Street", "High Street (*)"),
    "North, N, South, S, East, E, West, W, Northeast NE, Northwest NW, Southeast SE, Southwest SW",
  )
}

test "NE, NW, SE and SW match their full words in a district and in a shortened name" {
  (short, full) =
    each(("NE", "Northeast"), ("NW", "Northwest"), ("SE", "Southeast"), ("SW", "Southwest"))
  expect search("Elm Cres ({short} end)", ["Elm Crescent ({full} end)"]) == :one(0)
  expect search(each(short, full), ["{short} Walk", "{full} Highway"]) == :several([0, 1])
}

test "a kind may come first" {
  expect_only_synonyms_match(each("* A", "* N", "East * 9"), "Avenue Ave Av, Highway Hwy, Road Rd")
}

test "every numbered street up to 99th may be in words" {
  units = "First Second Third Fourth Fifth Sixth Seventh Eighth Ninth"
  var ordinals = "{units} Tenth Eleventh Twelfth"
  for stem in "Thir Four Fif Six Seven Eigh Nine".words() { ordinals.add(" {stem}teenth") }
  for stem in "Twen Thir For Fif Six Seven Eigh Nine".words() {
    ordinals.add(" {stem}tieth")
    for unit in units.words() { ordinals.add(" {stem}ty-{unit}") }
  }

  known = ordinals.words().map(word => name("East {word} Street"))
  for number in 1..=99 {
    ending = ["th", "st", "nd", "rd"].get(if number / 10 == 1 { 0 } else { number % 10 }) else "th"
    expect find(name("{number}{ending}"), known) == :one(number - 1)
  }
}

test "no numbered street is taken for another" {
  expect_only_synonyms_match(
    "* Street",
    """
      First 1st, Second 2nd, Third 3rd, Fourth 4th, Fifth 5th, Sixth 6th, Seventh 7th, Eighth 8th,
      Ninth 9th, Tenth 10th, Eleventh 11th, Twelfth 12th, Saint St, Mount Mt
      """,
  )
}

// The rest compares `find` with a plain model, which lists the ways to write each street's name and
// only ever compares whole texts.
data Sign { full: List<Text>, decisive: List<Text>, shortened: List<Text>, name: Name }

fn phrase(words: [Str]) -> Text { words.filter(word => not word.is_empty()).join(" ") }

fn sign(before: Str, core: Str, kind: Str, after: Str, district: Str) -> Sign {
  var shortened = List<Text>()
  for a in [before, ""] {
    for b in [kind, ""] {
      for c in [after, ""] {
        for d in [district, ""] {
          _ = shortened.push_unique(phrase([a, core, b, c, d]))

          // Anyone may add a "the", but not in place of the name's only kind.
          if b == kind or core.ends_with("Terrace") {
            _ = shortened.push_unique(phrase(["the", a, core, b, c, d]))
          }
        }
      }
    }
  }

  bare = [district, ""].map(d => phrase([before, core, kind, after, d]))
  full = bare + bare.map(text => "the {text}")
  Sign { name: name(full[0]), decisive: full, full, shortened }
}

// A landmark has a "the" and no kind. Without the "the", its name is still whole, but it no longer
// rules out the longer names.
fn landmark(before: Str, core: Str, district: Str) -> Sign {
  bare = sign(before, core, "", "", district)
  Sign {
    ..bare,
    name: name("the {bare.full[0]}"),
    decisive: bare.full.filter(text => text.starts_with("the ")),
  }
}

// Most of these start or end with a word that could also be a direction or a kind.
const cores: List<Text> = ["Park", "Park NW", "Park Terrace", "South Park Hill", "Park Hill"]

fn every_sign() -> List<Sign> {
  var all = List<Sign>()
  for core in cores {
    for before in ["", "North", "South"] {
      for kind in ["", "Street", "Terrace", "Walk"] {
        // These signs are already listed, with the core's first or last word as a part of its own.
        if before.is_empty() and core.starts_with("South") { continue }
        if kind.is_empty() and core.contains(" ") { continue }

        for after in ["", "NW", "SW"] {
          for district in ["", "(Docks)", "(Hill)"] {
            all.push(sign(before, core, kind, after, district))
          }
        }
      }
    }
  }

  for before in ["", "North", "South"] {
    for district in ["", "(Docks)", "(Hill)"] { all.push(landmark(before, "Park", district)) }
  }

  all
}

const signs = every_sign()

fn expected_search(written: Str, town: [Sign]) -> Found {
  is_anyones_full_name = town.any(street => street.decisive.has(written))
  var found = List<Size>()
  for at, street in town {
    ways = if is_anyones_full_name { street.full } else { street.shortened }
    if ways.has(written) { found.push(at) }
  }

  match found {
    [] => :nothing
    [only] => :one(only)
    else => :several(found)
  }
}

test "a name fits a street just when it's that street's with some parts left out" {
  for written in Set.of(signs.flat_map(street => street.shortened)) {
    read = name(written)
    wrong = signs.filter(street => {
      read.could_mean(street.name) != street.shortened.has(written)
        or read.spells_out(street.name) != street.full.has(written)
    })

    expect wrong.map(street => "{written} for {street.name.text}") == []
  }
}

fn expect_models_searches(town: [Sign]) {
  known = town.map(street => street.name)
  for written in Set.of(town.flat_map(street => street.shortened)) {
    expect (written, find(name(written), known)) == (written, expected_search(written, town))
  }
}

test "a search of a town agrees with the model" (picks: List<u16>) {
  expect_models_searches(picks.map(pick => signs[Int(pick) % signs.size]))
}

test "a search of a landmark and any one street agrees with the model" {
  for street in signs {
    expect_models_searches([landmark("", "Park", "(Docks)"), street])
  }
}
