const top = "name,layer,attribute,value,setback_m\n"

fn line_at_fault(file: [u8]) -> Size? {
  _ = read(file) catch e { return e.line }
  panic("the file was accepted")
}

test "a file is read as a spreadsheet saves it" {
  file = "\u{feff}name,layer,attribute,value,setback_m\r\nflood,flood,FLD_ZONE,AE,\r\n"
    + "flood,flood,SUBTYPE,\"FLOODWAY, COASTAL\",0.25\r\n\r\n,,,,\r\nwell_2,wells,,,500"
  flood = Rule { line: 2, name: "flood", layer: "flood", filter: none, setback: 0 }
  expect read(file) == [
    Rule { ..flood, filter: Filter { attribute: "FLD_ZONE", value: "AE" } },
    Rule {
      ..flood,
      line: 3,
      filter: Filter { attribute: "SUBTYPE", value: "FLOODWAY, COASTAL" },
      setback: 0.25,
    },
    Rule { line: 6, name: "well_2", layer: "wells", filter: none, setback: 500 },
  ]
}

test "a wrong rule is refused by its line, and blank lines count" {
  rule = each(
    "open,parks,,,",
    "area,parks,,,",
    "restricted,parks,,,",
    ",parks,,,",
    "Park,parks,,,",
    "2park,parks,,,",
    "_park,parks,,,",
    "a-b,parks,,,",
    "é,parks,,,",
    "park,,,,",
    "park,parks,kind,,",
    "park,parks,,city,",
    "park,parks,,",
    "park,parks,,,,",
    "park,\"parks,,,",
    "park,pa\"rks,,,",
  )
  expect line_at_fault("{top}pipe,pipelines,,,15\n\n{rule}\nwell,wells,,,30\n") == 4
}

test "a setback is 0 to 500 meters, with at most two decimals" {
  wrong = each("500.01", "-1", "-0.01", "0.001", "1.505", "15 m", "nan", "\"1,5\"", "1e400")
  expect line_at_fault("{top}well,wells,,,{wrong}\n") == 2
  expect ["", "0", "7.5", "500.000"].map(cell => read("{top}well,wells,,,{cell}")[0].setback.units)
    == [0, 0, 750, 50_000]
}

test "the header has to be exact, and to have a rule after it" {
  wrong = each("", "name,layer,setback_m\npipe,pipelines,15\n", "pipe,pipelines,,,15\n")
  expect line_at_fault(wrong) == 1
  expect line_at_fault(top + each("", "\n,,,,\n")) is none
}

test "a line that isn't UTF-8 is named" {
  expect line_at_fault(concat([top, "\nwood,for", [u8(0xea)], "t,,,\n"])) == 3
}

test "a line break in a cell counts as a line" {
  expect line_at_fault("{top}park,parks,kind,\"a\nb\",\nopen,parks,,,\n") == 4
}

test "a damaged byte never crashes the reader" (position: u8, byte: u8) {
  var file = copy "{top}flood,flood,FLD_ZONE,\"AE\",0.25\n".bytes
  file[Int(position) % file.size] = byte
  _ = read(file) catch _ {}
}

fn feature_with(attribute: Str, take value: Value) -> Feature {
  Feature {
    id: none,
    attributes: Map.of_pairs([("{attribute}", value)]),
    kind: :point,
    commands: [],
  }
}

fn is_picked(take sent: Value, written: Str) -> Bool {
  read("{top}wet,wetlands,class,{written},")[0].picks("wetlands", feature_with("class", sent))
}

test "a rule picks from its own layer, and by its own attribute if it has one" {
  rules = read("{top}wet,wetlands,,,\nwet,wetlands,class,A,")
  (layer, attribute, picked) = each(
    ("wetlands", "class", [true, true]),
    ("wetlands", "Class", [true, false]),
    ("Wetlands", "class", [false, false]),
  )
  expect rules.map(rule => rule.picks(layer, feature_with(attribute, :string("A")))) == picked
}

test "text has to match exactly, even if it looks like a number" {
  expect is_picked(:string("AE"), "AE") and not is_picked(:string("AE"), each("ae", "A", "AE "))
  expect is_picked(:string("1"), "1") and not is_picked(:string("1"), "1.0")
}

test "a number matches an equal number" {
  one: Value = each(Value.integer(1), Value.float(1.0), Value.double(1.0))
  expect is_picked(one, each("1", "1.0", "01", "1E+00"))
  expect not is_picked(one, each("1.5", "10", "-1", "1x", "true"))
}

test "a fraction matches as it's written, and a long code only to its last digit" {
  expect is_picked(:float(0.1), "0.1") and is_picked(:double(0.1), "0.10")
  code: i128 = each(9_007_199_254_740_993, -9_007_199_254_740_993, 18_446_744_073_709_551_615)
  places = each("", ".0")
  expect is_picked(:integer(code), "{code}{places}")
  expect not is_picked(:integer(code), "{code - code.sign()}{places}")
}

test "true matches as a spreadsheet saves it" {
  expect is_picked(:boolean(true), each("true", "TRUE"))
  expect not is_picked(:boolean(true), each("false", "1"))
}
