const top = "name,layer,attribute,value,setback_m\n"

fn line_at_fault(file: [u8]) -> Size? {
  _ = read(file) catch e { return e.line }
  panic("the file was accepted")
}

test "a file is read as a spreadsheet saves it" {
  file = "\u{feff}name,layer,attribute,value,setback_m\r\nflood,flood,FLD_ZONE,AE,\r\n"
    + "flood,flood,SUBTYPE,\"FLOODWAY, COASTAL\",0.25\r\n\r\n,,,,\r\nwell_2,wells,,,500"
  flood = Rule { line: 2, name: "flood", layer: "flood", filter: none, setback: 0 }
  expect read(file) == [
    Rule { ..flood, filter: Filter { attribute: "FLD_ZONE", value: "AE" } },
    Rule {
      ..flood,
      line: 3,
      filter: Filter { attribute: "SUBTYPE", value: "FLOODWAY, COASTAL" },
      setback: 0.25,
    },
    Rule { line: 6, name: "well_2", layer: "wells", filter: none, setback: 500 },
  ]
}

test "a wrong rule is refused by its line, and blank lines count" {
  rule = each(
    "open,parks,,,",
    "area,parks,,,",
    "restricted,parks,,,",
    ",parks,,,",
    "Park,parks,,,",
    "2park,parks,,,",
    "_park,parks,,,",
    "a-b,parks,,,",
    "é,parks,,,",
    "park,,,,",
    "park,parks,kind,,",
    "park,parks,,city,",
    "park,parks,,",
    "park,parks,,,,",
    "park,\"parks,,,",
    "park,pa\"rks,,,",
  )
  expect line_at_fault("{top}pipe,pipelines,,,15\n\n{rule}\nwell,wells,,,30\n") == 4
}

test "a setback is 0 to 500 meters, with at most two decimals" {
  wrong = each("500.01", "-1", "-0.01", "0.001", "1.505", "15 m", "nan", "\"1,5\"", "1e400")
  expect line_at_fault("{top}well,wells,,,{wrong}\n") == 2
  expect ["", "0", "7.5", "500.000"].map(cell => read("{top}well,wells,,,{cell}")[0].setback.units)
    == [0, 0, 750, 50_000]
}

test "the header has to be exact, and to have a rule after it" {
  wrong = each("", "name,layer,setback_m\npipe,pipelines,15\n", "pipe,pipelines,,,15\n")
  expect line_at_fault(wrong) == 1
  expect line_at_fault(top + each("", "\n,,,,\n")) is none
}

test "a line that isn't UTF-8 is named" {
  expect line_at_fault(concat([top, "\nwood,for", [u8(0xea)], "t,,,\n"])) == 3
}

test "a line break in a cell counts as a line" {
  expect line_at_fault("{top}park,parks,kind,\"a\nb\",\nopen,parks,,,\n") == 4
}

test "a damaged byte never crashes the reader" (position: u8, byte: u8) {
  var file = copy "{top}flood,flood,FLD_ZONE,\"AE\",0.25\n".bytes
  file[Int(position) % file.size] = byte
  _ = read(file) catch _ {}
}
