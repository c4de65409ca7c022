test "the base may come anywhere, and the roster keeps the file's order" {
  map = parse("name,x,y\nz-9,10000000,-10000000\nbase,1,2\n\nBase,+3,-04\nA_b,0,0")
  expect map.roster == ["z-9", "Base", "A_b"]
  expect map.points.map(point => (point.x, point.y))
    == [(1, 2), (10_000_000, -10_000_000), (3, -4), (0, 0)]
}

test "quotes, CRLF and a byte order mark make no difference" {
  expect parse("\u{feff}\"name\",\"x\",\"y\"\r\n\"base\",0,0\r\n\"a\",\"5\",6\r\n")
    == parse("name,x,y\nbase,0,0\na,5,6\n")
}

fn refusal(contents: [u8]) -> (Size?, Text) {
  _ = parse(contents) catch e { return (e.line, e.problem) }
  panic("it was accepted")
}

test refusal {
  ""                                     => (none, "the file is empty")
  "name,x,y\n"                           => (none, "there's no row named base")
  "name,x,y\na,0,0\n"                    => (none, "there's no row named base")
  "name,x,y\nbase,0,0\n"                 => (none, "there's no sensor")
  "name,y,x\nbase,0,0\na,0,0"            => (1, "the header has to be name,x,y")
  "\nname,x,y,z\nbase,0,0,0"             => (2, "the header has to be name,x,y")
  "name,x,y\nbase,0,0\na,0,0\nbase,1,1"  => (4, "base is already on the map")
  "name,x,y\na,0,0\n\na,1,1\nbase,0,0"   => (4, "a is already on the map")
  "name,x,y\nbase,0,0\na"                => (3, "the row has 1 cell, but the header has 3")
  "name,x,y\nbase,0,0,\na,0,0"           => (2, "the row has 4 cells, but the header has 3")
  "name,x,y\nbase,0,0\n\"a,0,0\nb,0,0\n" => (3, "a quote isn't closed")
}

expect refusal(concat(["name,x,y\nbase,0,0\na", [0xe9], ",0,0\n"])) == (3, "the text isn't UTF-8")

test "a bad name is refused" {
  name = each("", "a b", " a", "é", "a.b", "a\nb")
  expect refusal("name,x,y\nbase,0,0\n\"{name}\",0,0\n")
    == (3, "a name has to be made of ASCII letters, digits, - and _, but this is \"{name}\"")
}

test "a bad position is refused" {
  cell = each("", "1.0", " 1", "1e3", "1_0", "0x1", "10000001", "-10000001", "99999999999999999999")
  row = each("a,{cell},0", "a,0,{cell}")
  expect refusal("name,x,y\nbase,0,0\n{row}\n")
    == (3, "a position has to be whole meters, from -10000000 to 10000000, but this is \"{cell}\"")
}
