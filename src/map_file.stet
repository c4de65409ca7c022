// Reads the file that --map names.
import ./layout { Point }
import ./sheet { Flaw, Sheet }

const base_name = "base"
const name_characters = ascii_set_where(c => c is 'a'..='z' | 'A'..='Z' | '0'..='9' | '-' | '_')

// In meters, either way from 0.
const max_position = 10_000_000

// The roster is in the file's order, and starts with sensor 1. The points start with the base
// station's.
pub data MarshMap { roster: List<Text>, points: List<Point> } where points.size == roster.size + 1

pub fn parse(contents: [u8]) -> MarshMap {
  var rows = Sheet(contents)
  if rows.cells() is not ["name", "x", "y"] { fail rows.flaw("the header has to be name,x,y") }

  var names = Set<Text>(), roster = List<Text>(), points = List<Point>()
  var base: Point? = none
  while rows.next() {
    name = rows.cells()[0]
    if name.is_empty() or not name.bytes.all(c => name_characters.has(c)) {
      fail rows.flaw(
        "a name has to be made of ASCII letters, digits, - and _, but this is \"{name}\""
      )
    }

    if not names.add(name) { fail rows.flaw("{name} is already on the map") }
    point = Point { x: position(rows, 1), y: position(rows, 2) }
    if name == base_name {
      base = point
    } else {
      roster.push(name)
      points.push(point)
    }
  }

  points.insert(0, base else fail Flaw { problem: "there's no row named {base_name}" })
  if roster.is_empty() { fail Flaw { problem: "there's no sensor" } }
  MarshMap { roster, points }
}

fn position(rows: Sheet, column: Int) -> Int {
  cell = rows.cells()[column]
  if cell.to_int() is some(meters) and -max_position <= meters <= max_position { return meters }
  fail rows.flaw(
    "a position has to be whole meters, from -{max_position} to {max_position}, but this is \"{cell}\""
  )
}
