// Describes each side that has homes, or else each mistake.
fn summary(file: Str) -> List<Text> {
  streets = [
    "Mill Street",
    "North Oak Lane",
    "High Street (Docks)",
    "High Street (Hill)",
  ].filter_map(text => names.read(text))
  frontages = read(file, streets) catch bad {
    return bad.mistakes.map(mistake => "{mistake.line_number}: {mistake.why}")
  }

  frontages.map(row => "{row.street} {row.side.name}: {row.homes.map(h => h.label()).join(" ")}")
}

test "homes are sorted along each side" {
  file =
    "number,street\n10,Mill St\n3,N Oak Ln\n2b,mill street\n9,Mill St\n2,Mill St\n2 1/2,Mill St"
  expect summary(file) == ["0 odd: 9", "0 even: 2 2B 2½ 10", "1 odd: 3"]
}

test "each way to write a suffix is read" {
  expect summary("number,street\n{each("12a", "12 A", "12-A")},Mill St") == ["0 even: 12A"]
  expect summary("number,street\n{each("12½", "12 ½", "12 1/2")},Mill St") == ["0 even: 12½"]
}

test "rows with one address are homes in one building" {
  expect summary("number,unit,street\n1,A,Mill St\n1,B,Mill St") == ["0 odd: 1 1"]
}

test "a spreadsheet's export is read" {
  expect summary("\u{feff}Owner; Street ;NUMBER\r\nAnn;High St (Hill); 7 \r\n;;\r\n")
    == ["3 odd: 7"]
  expect summary("\u{feff}number,street\r\n7,Mill St") == ["0 odd: 7"]
}

test "other columns are ignored even if they share a name, and so is a line of spaces" {
  expect summary("number,street,Note,note\n1,Mill St,a,b") == ["0 odd: 1"]
  expect summary("number,street\n1,Mill St\n  \n3,Mill St") == ["0 odd: 1 3"]
}

type Column = number | street | note | unit

test "any columns will do, if just one is the number and one the street" (others: List<Column>) {
  columns = each(others, others + [Column.street, Column.number] + others)
  header = columns.map(column => column.name).join(",")
  row = columns.map(column => match column {
    :number => "7"
    :street => "Mill St"
    :note | :unit => "8"
  })

  is_clear = columns.count(column => column == :number) == 1
    and columns.count(column => column == :street) == 1
  found = summary("{header}\n{row.join(",")}\n{each("", " ", ",", ",,,,")}")
  expect if is_clear { found == ["0 odd: 7"] } else { found is [only] and only.starts_with("1: ") }
}

test "no row is dropped or guessed at" {
  file = "number,street\n1,High St\n3,High St\n5,Oak Lane\n12-14,Mill St\n7,\n,Mill St"
  expect summary(file) == [
    `2: "High St" could be High Street (Docks) or High Street (Hill)`,
    `4: "Oak Lane" isn't a street in the town file`,
    `5: "12-14" isn't a house number such as 12, 12A or 12 1/2`,
    "6: the street is missing",
    `7: "" isn't a house number such as 12, 12A or 12 1/2`,
  ]
}

test "a row with a cell too few or too many is refused" {
  expect summary("number,street\n1,Mill St\n{each("3", "3,Mill St,Flat 2")}")
      .map(mistake => copy mistake[..2])
    == ["3:"]
}

test "a file that isn't an address list is refused" {
  expect summary(each("", "house,road\n1,Mill St"))
    == ["1: expected columns called number and street"]
  expect summary("number,street\n") == ["1: there are no addresses"]
  expect summary("number,street\n1,\"Mill") == ["2: a quote isn't closed"]
}

test "an invisible character changes nothing, wherever it stands in a street" {
  (number, street) =
    each(("1", " N Oak Ln "), ("1", " High St (Hill) "), ("1", "Elm"), ("1", ""), ("", " "))
  at = each(0..=street.size)
  marked = "{street[..at]}{each("\u{200b}", "\u{feff}")}{street[at..]}"
  start = "number,street\n2,Mill St\n{number},{street}\n"
  expect summary("{start}{number},{marked}") == summary("{start}{number},{street}")
}
