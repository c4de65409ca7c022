// Reads the file that --map names.
import ./layout { Point }
import ./rainfall { NodeId, base_id }
import ./sheet { Flaw, Sheet }

const base_name = "base"
const name_characters = ascii_set_where(c => c is 'a'..='z' | 'A'..='Z' | '0'..='9' | '-' | '_')

// In meters, either way from 0.
const max_position = 10_000_000

// The roster is in the file's order, and starts with sensor 1. The points and the named parents
// start with the base station's.
pub data MarshMap { roster: List<Text>, points: List<Point>, named_parents: List<NodeId?> }
  where points.size == roster.size + 1 and named_parents.size == points.size

// A `parent` cell that's filled in, on this node's row.
type ParentCell { node: NodeId, name: Text, line: Size }

// Radios reach `range` meters.
pub fn parse(contents: [u8], range: Int) -> MarshMap {
  var rows = Sheet(contents)
  if rows.cells() is not ["name", "x", "y"] | ["name", "x", "y", "parent"] {
    fail rows.flaw("the header has to be name,x,y or name,x,y,parent")
  }

  var ids = Map<Text, NodeId>(), roster = List<Text>(), points = List<Point>()
  var base: Point? = none, parent_cells = List<ParentCell>()
  while rows.next() {
    name = rows.cells()[0]
    if name.is_empty() or not name.bytes.all(c => name_characters.has(c)) {
      fail rows.flaw(
        "a name has to be made of ASCII letters, digits, - and _, but this is \"{name}\""
      )
    }

    if ids.has(name) { fail rows.flaw("{name} is already on the map") }
    point = Point { x: position(rows, 1), y: position(rows, 2) }
    if name == base_name {
      base = point
    } else {
      roster.push(name)
      points.push(point)
    }

    node: NodeId = if name == base_name { base_id } else { roster.size }
    ids[name] = node
    if rows.cells() is [_, _, _, parent] and not parent.is_empty() {
      parent_cells.push(ParentCell { node, name: parent, line: rows.line() })
    }
  }

  points.insert(0, base else fail Flaw { problem: "there's no row named {base_name}" })
  if roster.is_empty() { fail Flaw { problem: "there's no sensor" } }

  // These come last, since a cell may name a later row.
  var named_parents: List<NodeId?> = List.filled(points.size, none)
  for cell in parent_cells {
    named_parents[cell.node] = cell.find_parent(ids, points, range)
  }

  MarshMap { roster, points, named_parents }
}

fn ParentCell.find_parent(self, ids: Map<Text, NodeId>, points: [Point], range: Int) -> NodeId {
  // A cell is accepted just if it's a sensor's, and names another node that's in range.
  claim succeeds
    == (@node != base_id
      and ids.get(@name) is some(named)
      and named != @node
      and points[@node].is_in_range(points[named], range))
  claim if succeeds { ids.get(@name) == result }

  if @node == base_id { fail @flaw("the base can't have a parent") }
  parent = ids.get(@name) else fail @flaw("the parent \"{@name}\" isn't on the map")
  if parent == @node { fail @flaw("{@name} can't be its own parent") }
  if not points[@node].is_in_range(points[parent], range) {
    fail @flaw("the parent {@name} is out of radio range, which is {range} m")
  }

  parent
}

fn ParentCell.flaw(self, take problem: Text) -> Flaw { Flaw { line: @line, problem } }

fn position(rows: Sheet, column: Int) -> Int {
  cell = rows.cells()[column]
  if cell.to_int() is some(meters) and -max_position <= meters <= max_position { return meters }
  fail rows.flaw(
    "a position has to be whole meters, from -{max_position} to {max_position}, but this is \"{cell}\""
  )
}
