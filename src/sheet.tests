import ./samples { refusal_of }

// Returns the line at which the file is refused.
fn blamed_line(contents: [u8]) -> Size? {
  refusal_of(() => {
    var rows = Sheet(contents)
    while rows.next() {}
  }).0
}

// What comes before the row that's at fault. With no row there, that one is the header.
table Filler | text: Str {
  blank      | "\n"
  blank_crlf | "\r\n"
  plain      | "a,b\n"
  quoted     | "\"a\"\"\",\"b\"\r\n"
  tall       | "\"a\n\nb\",\"c\r\nd\"\n"
}

const bad_cells: List<Text> = ["\"open", "\"shut\"x", "\"shut\nlater\"x", "bare\"quote", "lone\rcr"]

test "a misshapen row is blamed on the line where it starts" (
  fillers: List<Filler>,
  has_mark: Bool,
) {
  before =
    (if has_mark { "\u{feff}" } else { "" }) + fillers.map(filler => "{filler.text}").join("")
  for cell in bad_cells {
    for row in ["{cell},b", "a,{cell}", "\"a\n\nb\",{cell}"] {
      for after in ["", "\na,b\n", "\r\n\r\na,b\r\n\"c\",d\r\n"] {
        expect blamed_line("{before}{row}{after}") == before.count("\n") + 1
      }
    }
  }
}

test "a byte that isn't UTF-8 is blamed on the line that holds it" (fillers: List<Filler>) {
  before = fillers.map(filler => "{filler.text}").join("") + "\"a\n\nb"
  expect blamed_line(concat([before, [0xe9], "\nc\",d\n"])) == before.count("\n") + 1
}
