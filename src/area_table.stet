// Writes the table of areas, as CSV for a spreadsheet.
import csv
import ./flaws
import ./measure { Verdict, area_under }
import ./stitch { Stitched }

const header: List<Text> = [
  "parcel", "status", "edition", "area_m2", "restricted_m2", "open_m2", "restricted_by", "note",
]

// Each of `names` gets a column, after the others.
pub fn write(parcels: [Stitched], verdicts: [Verdict], names: [Text] = []) -> Text {
  require parcels.size == verdicts.size

  // Ids and editions come from the server, so they mustn't run as formulas.
  var table = csv.Writer.for_people(',', line_ending: :lf)
  table.write_row(header + names.map(name => "{name}_m2"))
  for at, parcel in parcels {
    table.write_row(row_of(parcel, verdicts[at]) + cells_by_name(verdicts[at], names))
  }

  table.take_text()
}

fn row_of(parcel: Stitched, verdict: Verdict) -> List<Text> {
  // Only a measured parcel is called final, and only its row has areas.
  claim result.size == header.size and (result[1] == "final") == (verdict is :measured(_, _))
  claim if verdict is :measured(areas, _) {
    result[3] == "{areas.whole}"
      and result[4] == "{areas.restricted}"
      and result[5] == "{areas.open}"
  } else {
    every at in 3..=5 { result[at].is_empty() }
  }

  (status, note) = status_and_note(verdict)
  figures: List<Text> = if verdict is :measured(areas, shares) {
    [
      "{areas.whole}",
      "{areas.restricted}",
      "{areas.open}",
      shares.map(share => share.name).join(" and "),
    ]
  } else {
    ["", "", "", ""]
  }

  [parcel.key.id.name(), status, parcel.edition else ""] + figures + [note]
}

fn cells_by_name(verdict: Verdict, names: [Text]) -> List<Text> {
  claim result.size == names.size and every at, name in names {
    if verdict is :measured(_, shares) {
      result[at] == "{area_under(name, shares)}"
    } else {
      result[at].is_empty()
    }
  }

  names.map(name => if verdict is :measured(_, shares) { "{area_under(name, shares)}" } else { "" })
}

fn status_and_note(verdict: Verdict) -> (Text, Text) {
  match verdict {
    :measured(_, _) => ("final", "")
    :parcel_flaw(flaw) => (flaws.status_of(flaw), flaws.explain(flaw))
    :restriction_flaw(flaw) =>
      ("restrictions_unknown", "in the restrictions, {flaws.explain(flaw)}")
    :grid_too_coarse => ("grid_too_coarse", "no cell has its center in this parcel")
  }
}
