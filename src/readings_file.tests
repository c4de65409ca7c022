import ./samples { refusal_of }

test parse_gauge {
  ""        => :blank
  "down"    => :off
  "0"       => :reads(0)
  "0.0"     => :reads(0)
  "007.5"   => :reads(75)
  "99999"   => :reads(999_990)
  "99999.9" => :reads(999_999)
}

test "anything else isn't a reading" {
  too_large = ["100000", "100000.0", "429496729.6", "99999999999999999999"]
  misshapen = ["2.25", "2.50", ".5", "5.", ".", "1.2.3", "-1", "-0", "+1", "1.-", "1e3", "1,5"]
  words = [" ", " 1", "1 ", "Down", "down ", "NA", "1_0"]
  expect parse_gauge(each(too_large[..] + misshapen[..] + words[..])) is none
}

type Tenths = Reading where it <= 999_999

test "every reading in range is read exactly" (tenths: Tenths) {
  expect parse_gauge("{tenths / 10}.{tenths % 10}") == :reads(tenths)
}

const reed_and_pool: List<Text> = ["reed", "pool"]

test "columns come in any order, and the first is the labels' even if it has a sensor's name" {
  corner = each("", "date", "reed", "\"two\nlines\"")
  expect parse("{corner},pool,reed\ndown,1.5,\n\ndown,down,2\n", reed_and_pool) == [
    Round { label: "down", gauges: BySensor { in_order: [:blank, :reads(15)] } },
    Round { label: "down", gauges: BySensor { in_order: [:reads(20), :off] } },
  ]
}

fn readings_refusal(contents: Str) -> (Size?, Text) {
  refusal_of(() => parse(contents, reed_and_pool))
}

test readings_refusal {
  "date,reed,pool\n"                 => (none, "there's no round")
  "date\nMon"                        => (1, "there's no column for reed, pool")
  "reed,pool\n1,2"                   => (1, "there's no column for reed")
  "date,reed,pond\nMon,1,2"          => (1, "there's no column for pool")
  "date,reed,pool,base\nMon,1,2,3"   => (1, "\"base\" isn't a sensor on the map")
  "date,reed,pool,reed\nMon,1,2,3"   => (1, "reed has more than one column")
  "date,reed,pool\nMon,1,2\nTue,1"   => (3, "the row has 2 cells, but the header has 3")
  "date,reed,pool\ndate,pool,reed"   => (2, "the row repeats the header")
  ",reed,pool\nMon,1,2\n,reed,pool"  => (3, "the row repeats the header")
  "date,reed,pool\n,1,2"             => (2, "the label is empty")
  "\"a\nb\",reed,pool\r\n\r\n,,\r\n" => (4, "the label is empty")
  "date,reed,pool\n\"Mon\nday\",1,2" => (2, "the label holds a line break")
  "date,reed,pool\n\"Mon\rday\",1,2" => (2, "the label holds a line break")
}

// These names are also readings, so only the rule itself can keep a header from being a round.
const numbered: List<Text> = ["1", "2", "3"]
const every_order: List<Text> = ["1,2,3", "1,3,2", "2,1,3", "2,3,1", "3,1,2", "3,2,1"]

test "of all the rows that are like the header, just those that repeat it are refused" {
  corner = each("day", "2")
  header = "{corner},{each(every_order)}"
  label = each("day", "Day", "day ", "2")
  cells = ["1", "2", "3", "02", "4", ""]
  for first in cells {
    for second in cells {
      for third in cells {
        rest = "{first},{second},{third}"
        contents = "{header}\nMon,4,5,6\n{label},{rest}\n"
        if label == corner and every_order.has(rest) {
          expect parse(contents, numbered) fails Flaw {
            line: 3,
            problem: "the row repeats the header",
          }
        } else {
          expect parse(contents, numbered).map(round => round.label) == ["Mon", label]
        }
      }
    }
  }
}

test "a label is kept as it is, unless it holds a control character or a byte order mark" {
  (before, after) = each(("", ""), ("März", ""), ("", "3"), ("a\t", "b"))
  for code in 0..=0x1_00ff {
    c = Char.of(u32(code)) else continue
    label = "{before}{c}{after}"
    contents = "date,reed,pool\n\"{label.replace("\"", "\"\"")}\",1,2\n"
    if (code <= 0x1f and code != 9) or 0x7f <= code <= 0x9f or code == 0xfeff {
      expect readings_refusal(contents).0 == 2
    } else {
      expect parse(contents, reed_and_pool).map(round => round.label) == [label]
    }
  }
}
