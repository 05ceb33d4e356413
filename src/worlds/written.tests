// Writes out a generated town's three files, and says where each of its lines stands in them.
import ./drawn {
  Aspect, Choice, Heading, Interval, Limit, LineBody, OwedLine, Stretch, World, streets,
}

// A limit or an owed line is given by its position in the world's.
type TownLine = limit(Size) | owed(Size) | other(Text)

// The town file's layout, which gives both its text and its line numbers.
fn World.town_lines(self) -> List<TownLine> {
  (odd, even) = (@blocks.odd, @blocks.even)
  var lines: List<TownLine> = [
    :other("collect trash {@trash_due.written}"),
    :other("collect recycling {@recycling_due.written}"),
    :other("truck Big: {Aspect.all.map(aspect => aspect.big).join(", ")}"),
    :other("truck Mini: {Aspect.all.reversed().map(aspect => aspect.mini).join(", ")}"),
  ]
  for street, name in streets {
    lines += [
      :other("street {name}"),
      :other("First Avenue at {2 * odd.0 + 1} odd, {2 * even.0 + 2} even"),
      :other("the bridge at {2 * (odd.0 + odd.1) + 1} odd, {2 * (even.0 + even.1) + 2} even"),
    ]
    for at, limit in @limits {
      if limit.street == street { lines.push(:limit(at)) }
    }

    for at, owed in @owed_lines {
      if owed.street == street { lines.push(:owed(at)) }
    }
  }

  lines
}

pub fn town_file(world: World) -> Text {
  texts = world.town_lines().map(line => match line {
    :limit(at) => limit_text(world.limits[at])
    :owed(at) => owed_text(world.owed_lines[at])
    :other(text) => text
  })

  "{texts.join("\n")}\n"
}

// Returns the limits in the town file's order, each after its line number.
pub fn numbered_limits(world: World) -> List<(Int, Limit)> {
  var found = List<(Int, Limit)>()
  for index, line in world.town_lines() {
    if line is :limit(at) { found.push((index + 1, world.limits[at])) }
  }

  found
}

// Returns the owed lines' positions in the same way.
pub fn numbered_owed_lines(world: World) -> List<(Int, Size)> {
  var found = List<(Int, Size)>()
  for index, line in world.town_lines() {
    if line is :owed(at) { found.push((index + 1, at)) }
  }

  found
}

pub fn limit_text(limit: Limit) -> Text {
  "limit {limit.bound.text} on {limit.stretch.sides.text} {limit.stretch.range()}"
}

pub fn owed_text(owed: OwedLine) -> Text {
  what = if owed.rate == :nothing {
    "no {owed.service()}"
  } else {
    "{owed.service()} {owed.rate.written}"
  }

  match owed.scope {
    :whole_street => "owed {what}"
    :house(number) => "owed {what} at {number}"
    :along(stretch) => "owed {what} on {stretch.sides.text} {stretch.range()}"
  }
}

const landmarks: List<Text> = ["the start", "First Avenue", "the bridge", "the end"]

fn Stretch.range(self) -> Text {
  match @ends {
    :by_landmarks(a, b) => "from {landmarks[a]} to {landmarks[b]}"
    :by_numbers(a, b) => "from {a} to {b}"
    :number_first(a, b) => "from {a} to {landmarks[b]}"
    :landmark_first(a, b) => "between {landmarks[a]} and {b}"
  }
}

pub fn address_file(world: World) -> Text {
  rows = world.addresses().map(home => "{home.number}{home.suffix.written},{streets[home.street]}")
  "number,street\n{rows.join("\n")}"
}

pub fn sheet_file(world: World) -> Text {
  var file = ""
  for at, route in world.routes {
    heading = route.heading
    file.add("R{at}: {heading.service()}, {heading.days.written}, truck {heading.truck()}")
    file.add("{heading.weeks.clause()}\n")
    for body in route.bodies { file.add("{line_text(body)}\n") }
  }

  file
}

// A line of the sheet, with the heading that it's under.
pub data RouteLine { line_number: Int, route: Text, heading: Heading, body: LineBody }

pub fn route_lines(world: World) -> List<RouteLine> {
  var lines = List<RouteLine>()
  for at, route in world.routes {
    for body in route.bodies {
      lines.push(RouteLine {
        line_number: at + lines.size + 2,
        route: "R{at}",
        heading: route.heading,
        body,
      })
    }
  }

  lines
}

pub fn line_text(body: LineBody) -> Text {
  var line = "{body.stretch.sides.text} on {body.written.text} {body.stretch.range()}"
  for at, number in body.left_out {
    before = if at == 0 { " except" } else if at == body.left_out.size - 1 { " and" } else { "," }
    line.add("{before} {number}")
  }

  line + body.weeks.clause()
}

fn Choice.clause(self) -> Text {
  match self {
    :unsaid => ""
    :every_so_often(interval) => ", {how_often(interval)}"
    :starting(interval, delay) => ", {how_often(interval)} starting week {delay % interval + 1}"
    :week_a => ", week A"
    :week_b => ", week B"
  }
}

fn how_often(interval: Interval) -> Text {
  if interval == 1 { "every week" } else { "every {interval} weeks" }
}
