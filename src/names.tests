fn name(text: Str) -> Name { read(text) else panic("the test's name has words") }

fn search(written: Str, known: [Str]) -> Found {
  find(name(written), known.map(text => name(text)))
}

test "case, accents, punctuation and abbreviations don't matter" {
  expect search("MILL ST.", ["Oak Lane", "Mill Street"]) == :one(1)
  expect search("1st Av", ["First Avenue"]) == :one(0)
  expect search("St Johns Rd", ["Saint John’s Road"]) == :one(0)
  expect search("n. penasco dr", ["North Peñasco Drive"]) == :one(0)
  expect search("bridge", ["the bridge"]) == :one(0)
}

test "a shortened name is found if only one street fits" {
  expect search("Mill", ["Oak Lane", "Mill Street"]) == :one(1)
  expect search("Main St", ["North Main Street", "Main Road"]) == :one(0)
}

test "a name that fits several streets is ambiguous" {
  expect search("Mill", ["Mill Street", "Oak Lane", "Mill Lane"]) == :several([0, 2])
  expect search("Main Street", ["North Main Street", "Main Street SW"]) == :several([0, 1])
  expect search("High St", ["High Street (Old Town)", "High Street (Docks)"]) == :several([0, 1])
}

test "a street of an unusual kind makes a short name ambiguous too" {
  expect search("Park", ["Park Lane", "Park Walk", "East Park Mews"]) == :several([0, 1, 2])
  expect search("North", ["North Street", "North Walk"]) == :several([0, 1])
  expect search("Park Walk", ["Park Lane", "Park Walk"]) == :one(1)
  expect search("Park Lane", ["Park Walk"]) == :nothing
}

test "a district or a full name settles it" {
  expect search("High (docks)", ["High Street (Old Town)", "High Street (Docks)"]) == :one(1)
  expect search("Main Street", ["North Main Street", "Main Street"]) == :one(1)
}

test "a part that differs is never overlooked" {
  expect search(each("Mill Road", "East Mill Street", "Mil Street", "Street"), ["Mill Street"])
    == :nothing
  expect search("E Street", ["East Street"]) == :nothing
}

test "a name needs a word" { expect read(each("", " . ", "(Docks)")) is none }

test "any name finds itself" (text: Text) {
  if read(text) is some(written) { expect find(written, [written]) == :one(0) }
}
