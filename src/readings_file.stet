// Reads the file that --readings names.
import ./by_sensor { BySensor }
import ./labels { Label }
import ./rainfall { Gauge, Reading }
import ./sheet { Flaw, Sheet }

// In tenths of a millimeter.
const max_reading = 999_999

pub data Round { label: Label, gauges: BySensor<Gauge> }

pub fn parse(contents: [u8], roster: [Text]) -> List<Round> {
  // Each row is read by the columns that were found for this roster.
  claim before parse_round(_, used) {
    last find_columns(_, names) returned found and names == roster and used == found
  }

  // No round is made of the header's first cell, followed by the sensors' names in any order.
  claim before parse_round(row, _) {
    last find_columns(header, _) returned _
      and not (row.cells().first() == header.cells().first()
        and row.cells().size > 0
        and is_permutation(row.cells()[1..], roster))
  }

  var rows = Sheet(contents)
  heading = rows.cells()[0]
  columns = find_columns(rows, roster)

  var rounds = List<Round>()
  while rows.next() {
    if repeats_header(rows.cells(), heading, roster) {
      fail rows.flaw("the row repeats the header")
    }

    rounds.push(parse_round(rows, columns))
  }

  if rounds.is_empty() { fail Flaw { problem: "there's no round" } }
  rounds
}

// Returns each sensor's column. The first column is the labels', whatever the header calls it.
fn find_columns(header: Sheet, roster: [Text]) -> List<Int> {
  claim if succeeds {
    result.size == roster.size
      and every at, column in result { column > 0 and header.cells().get(column) == roster[at] }
  }

  var by_name = Map<Text, Int>()
  for column in 1..header.cells().size { _ = by_name.get_or_insert(header.cells()[column], column) }

  // This comes first, so that a misspelled name is refused with the right spelling.
  columns = roster.map(name => {
    by_name.get(name) else {
      absent = roster.filter(each => not by_name.has(each))
      fail header.flaw("there's no column for {absent.join(", ")}")
    }
  })

  sensors = Set.of(roster)
  for column in 1..header.cells().size {
    name = header.cells()[column]
    if not sensors.has(name) { fail header.flaw("\"{name}\" isn't a sensor on the map") }
    if by_name.get(name) != column { fail header.flaw("{name} has more than one column") }
  }

  columns
}

// Names that are numbers would pass for readings. A row has one cell for each sensor, so if it has
// all of their names, it has each once.
fn repeats_header(cells: [Text], heading: Str, roster: [Text]) -> Bool {
  cells[0] == heading and Set.of(cells[1..]) == Set.of(roster)
}

fn parse_round(row: Sheet, columns: [Int]) -> Round {
  // Each sensor's gauge is what its own column says.
  claim if succeeds {
    result.gauges.count() == columns.size and every at, gauge in result.gauges.in_order {
      row.cells().get(columns[at]) is some(cell) and parse_gauge(cell) == gauge
    }
  }

  label = parse_label(row)
  gauges = columns.map(column => {
    cell = row.cells()[column]
    parse_gauge(cell) else fail row.flaw(
      "a reading has to be empty, down, or 0 to 99999.9 mm with at most one decimal,"
        + " but this is \"{cell}\""
    )
  })

  Round { label, gauges: BySensor { in_order: gauges } }
}

fn parse_label(row: Sheet) -> Label {
  cell = row.cells()[0]
  if cell.is_empty() { fail row.flaw("the label is empty") }
  for c in cell.chars {
    if not labels.is_allowed(c) { fail row.flaw("the label holds {describe(c)}") }
  }

  cell
}

table describe(forbidden: Char) -> Text {
  '\n' or '\r' => "a line break"
  '\u{feff}'   => "a byte order mark"
  else         => "the control character U+{Int(forbidden).hex(4).upper_ascii()}"
}

fn parse_gauge(cell: Str) -> Gauge? {
  claim (result is some(:blank)) == (cell == "")
  claim (result is some(:off)) == (cell == "down")

  if cell == "" { return :blank }
  if cell == "down" { return :off }

  (whole, fraction) = cell.cut('.')
  decimal = fraction else "0"
  if whole.is_empty() or decimal.size != 1 { return none }
  tenths = try "{whole}{decimal}".parse_digits(10)
  if tenths <= max_reading { :reads(Reading(tenths)) } else { none }
}
