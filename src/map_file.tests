import ./samples { refusal_of }

test "the base may come anywhere, and the roster keeps the file's order" {
  map = parse("name,x,y\nz-9,10000000,-10000000\nbase,1,2\n\nBase,+3,-04\nA_b,0,0", 200)
  expect map.roster == ["z-9", "Base", "A_b"]
  expect map.points.map(point => (point.x, point.y))
    == [(1, 2), (10_000_000, -10_000_000), (3, -4), (0, 0)]
}

test "quotes, CRLF and a byte order mark make no difference" {
  expect parse("\u{feff}\"name\",\"x\",\"y\"\r\n\"base\",0,0\r\n\"a\",\"5\",6\r\n", 200)
    == parse("name,x,y\nbase,0,0\na,5,6\n", 200)
}

fn map_refusal(contents: [u8]) -> (Size?, Text) { refusal_of(() => parse(contents, 200)) }

test map_refusal {
  ""                                     => (none, "the file is empty")
  "name,x,y\n"                           => (none, "there's no row named base")
  "name,x,y\na,0,0\n"                    => (none, "there's no row named base")
  "name,x,y\nbase,0,0\n"                 => (none, "there's no sensor")
  "name,y,x\nbase,0,0\na,0,0"            => (1, "the header has to be name,x,y or name,x,y,parent")
  "\nname,x,y,z\nbase,0,0,0"             => (2, "the header has to be name,x,y or name,x,y,parent")
  "name,x,y\nbase,0,0\na,0,0\nbase,1,1"  => (4, "base is already on the map")
  "name,x,y\na,0,0\n\na,1,1\nbase,0,0"   => (4, "a is already on the map")
  "name,x,y\nbase,0,0\na"                => (3, "the row has 1 cell, but the header has 3")
  "name,x,y\nbase,0,0,\na,0,0"           => (2, "the row has 4 cells, but the header has 3")
  "name,x,y\nbase,0,0\n\"a,0,0\nb,0,0\n" => (3, "a quote isn't closed")
}

expect map_refusal(concat(["name,x,y\nbase,0,0\na", [0xe9], ",0,0\n"]))
  == (3, "the text isn't UTF-8")

test "a bad name is refused" {
  name = each("", "a b", " a", "é", "a.b", "a\nb")
  expect map_refusal("name,x,y\nbase,0,0\n\"{name}\",0,0\n")
    == (3, "a name has to be made of ASCII letters, digits, - and _, but this is \"{name}\"")
}

test "a bad position is refused" {
  cell = each("", "1.0", " 1", "1e3", "1_0", "0x1", "10000001", "-10000001", "99999999999999999999")
  row = each("a,{cell},0", "a,0,{cell}")
  expect map_refusal("name,x,y\nbase,0,0\n{row}\n")
    == (3, "a position has to be whole meters, from -10000000 to 10000000, but this is \"{cell}\"")
}

test "a parent may be the base, or in an earlier or a later row, and at just the range" {
  map = parse("name,x,y,parent\na,9,0,b\nb,3,4,base\nbase,0,0,\nc,15,8,a\nd,1,1,", 10)
  expect map.named_parents == [none, 2, base_id, 1, none]
}

test "a bad parent cell is refused at its own row" {
  (rows, line, problem) = each(
    ("a,0,0,c\nbase,0,0,\nb,0,0,", 2, "the parent \"c\" isn't on the map"),
    ("base,0,0,\n\na,0,0,Base\nb,0,0,", 4, "the parent \"Base\" isn't on the map"),
    ("base,0,0,\na,0,0, \nb,0,0,", 3, "the parent \" \" isn't on the map"),
    ("base,0,0,\na,0,0,\"b\n\"\nb,0,0,", 3, "the parent \"b\n\" isn't on the map"),
    ("base,0,0,\na,0,0,a\nb,0,0,", 3, "a can't be its own parent"),
    ("a,200,1,base\nbase,0,0,", 2, "the parent base is out of radio range, which is 200 m"),
    ("a,0,0,b\nb,0,201,c\nbase,0,0,a", 2, "the parent b is out of radio range, which is 200 m"),
    ("a,0,0,\nbase,0,0,a\nb,0,0,", 3, "the base can't have a parent"),
    ("base,0,0,base\na,0,0,", 2, "the base can't have a parent"),
  )

  expect map_refusal("name,x,y,parent\n{rows}\n") == (line, problem)
}
