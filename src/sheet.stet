// What the map and the readings have in common: a CSV file whose rows are as wide as its header.
import csv

// Why a file is refused, and the line that's at fault, if one is.
pub data Flaw { line: Size? = none, problem: Text }

pub type Sheet { reader: csv.Reader, width: Size }

// Its current row starts as the header.
pub fn Sheet.new(contents: [u8]) -> Sheet {
  text = contents.utf8() else {
    at = contents.split('\n').list().find_where(line => line.utf8() is none)
    fail Flaw { line: at.map(index => Size(index + 1)), problem: "the text isn't UTF-8" }
  }

  var reader = csv.reader(text, ',')
  if not advance(edit reader) { fail Flaw { problem: "the file is empty" } }
  width = reader.row.size
  Sheet { reader, width }
}

// Moves to the next row, or returns false if there's none.
pub fn Sheet.next(edit self) -> Bool {
  if not advance(edit @reader) { return false }
  if @cells().size != @width {
    fail @flaw(
      "the row has {@cells().size.with_noun("cell", "cells")}, but the header has {@width}"
    )
  }

  true
}

pub fn Sheet.cells(self) -> [Text] { @reader.row }

// The line on which the current row starts.
pub fn Sheet.line(self) -> Size { @reader.line }

// A flaw in the current row.
pub fn Sheet.flaw(self, take problem: Text) -> Flaw { Flaw { line: @line(), problem } }

fn advance(edit reader: csv.Reader) -> Bool {
  // The reader has the row's first line. The failure has the one where it gave up, which after a
  // missing quote may be a good row's.
  reader.next() catch e {
    fail Flaw { line: reader.line, problem: "{e.kind.message()}" }
  }
}
