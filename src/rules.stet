// Reads the file of rules, which say what restricts land and how far.
import csv
import ./geometry { Point }
import ./mercator { Length, Meters }
import ./vector_tile { Feature, Value }

pub type SetbackMeters = Meters where 0 <= it <= 500

// `line` is where the rule is in its file.
pub data Rule { line: Size, name: Text, layer: Text, filter: Filter?, setback: SetbackMeters }

pub data Filter { attribute: Text, value: Text }

// What's left of a rule once its features are picked. The setback is in map units.
pub data MapRule { name: Text, setback: Length }

pub fn Rule.measured_at(self, place: Point) -> MapRule {
  MapRule { name: @name, setback: mercator.length_at(place, @setback) }
}

pub fn largest_setback(rules: [MapRule]) -> Length { rules.map(rule => rule.setback).max() else 0 }

// Returns each name once, in order of first appearance.
pub fn distinct_names(rules: [Rule]) -> List<Text> { Set.of(rules.map(rule => rule.name)).keys() }

pub fn Rule.picks(self, layer: Str, feature: Feature) -> Bool {
  if layer != @layer { return false }

  filter = @filter else return true
  feature.attributes.get(filter.attribute) is some(sent) and matches(sent, filter.value)
}

fn matches(sent: Value, written: Str) -> Bool {
  match sent {
    :string(text) => text == written
    :float(number) => written.to_f32() == number
    :double(number) => written.to_float() == number
    :integer(number) => is_integer(written, number)
    :boolean(is_true) => written.equals_no_case_ascii("{is_true}")  // A spreadsheet saves TRUE.
  }
}

// Long codes that differ in their last digit are the same float, so digits are compared if they can
// be.
fn is_integer(written: Str, number: i128) -> Bool {
  (whole, fraction) = written.cut('.')
  if (fraction else "").bytes.all(digit => digit == '0') {
    if whole.to_int() is some(exact) { return exact == number }
    if whole.to_u64() is some(exact) { return exact == number }
  }

  written.to_float() == F64(number)
}

pub data Mistake { line: Size?, reason: Text }

pub Mistake is Shown {
  fn text(self) -> Text {
    if @line is some(line) { "line {line}: {@reason}" } else { @reason }
  }
}

const header: List<Text> = ["name", "layer", "attribute", "value", "setback_m"]

pub fn read(file: [u8]) -> List<Rule> {
  // A file with no rules would open all the land.
  claim if succeeds { not result.is_empty() }

  text = file.utf8() else fail Mistake { line: line_not_utf8(file), reason: "it isn't UTF-8" }
  rows = rows_of(text) catch e { fail Mistake { line: e.line, reason: "{e.kind.message()}" } }
  first = rows.first() else Row { line: 1, cells: [] }
  if first.cells != header {
    fail Mistake { line: first.line, reason: "the header must be {header.join(",")}" }
  }

  if rows.size == 1 {
    fail Mistake { line: none, reason: "has no rule after its header" }
  }

  rows[1..].map(row => rule_of(row))
}

fn line_not_utf8(file: [u8]) -> Size? {
  1 + try file.split('\n').list().find_where(line => line.utf8() is none)
}

data Row { line: Size, cells: List<Text> }

// A spreadsheet saves a blank line as a row of commas.
fn rows_of(text: Str) -> List<Row> {
  var reader = csv.reader(text, ','), rows = List<Row>()
  while reader.next() {
    if not reader.row.all(cell => cell.is_blank()) {
      rows.push(Row { line: reader.line, cells: reader.row })
    }
  }

  rows
}

fn rule_of(row: Row) -> Rule {
  [name, layer, attribute, value, meters] =
    row.cells else fail row.mistake("a rule has {header.size} cells, and this has {row.cells.size}")
  if not is_name(name) {
    fail row.mistake("a name is a lowercase letter, then lowercase letters, digits or _")
  }

  if name is "area" | "restricted" | "open" {
    fail row.mistake("the name can't be {name}, since the table already has {name}_m2")
  }

  if layer.is_blank() { fail row.mistake("a rule needs a layer") }
  if attribute.is_empty() != value.is_empty() {
    fail row.mistake("a rule has both an attribute and a value, or neither")
  }

  setback = setback_of(meters)
    else fail row.mistake("the setback must be 0 to 500 meters, with at most two decimals")
  filter: Filter? = if attribute.is_empty() { none } else { Filter { attribute, value } }
  Rule { line: row.line, name, layer, filter, setback }
}

fn Row.mistake(self, reason: Str) -> Mistake { Mistake { line: @line, reason } }

fn is_name(text: Str) -> Bool {
  text.get(0) is some('a'..='z') and text.bytes.all(byte => byte is 'a'..='z' | '0'..='9' | '_')
}

fn setback_of(cell: Str) -> SetbackMeters? {
  if cell.is_blank() { 0 } else { SetbackMeters.of(try Meters.read(cell)) }
}
