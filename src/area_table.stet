// Writes the table of areas, as CSV for a spreadsheet.
import csv
import ./flaws
import ./measure { Verdict }
import ./stitch { Stitched }

const header: List<Text> = [
  "parcel", "status", "edition", "area_m2", "restricted_m2", "open_m2", "restricted_by", "note",
]

pub fn write(parcels: [Stitched], verdicts: [Verdict]) -> Text {
  require parcels.size == verdicts.size

  // Ids and editions come from the server, so they mustn't run as formulas.
  var table = csv.Writer.for_people(',', line_ending: :lf)
  table.write_row(header)
  for at, parcel in parcels {
    (status, note) = status_and_note(verdicts[at])
    figures: List<Text> = if verdicts[at] is :measured(areas, layers) {
      ["{areas.whole}", "{areas.restricted}", "{areas.open}", layers.join(" and ")]
    } else {
      ["", "", "", ""]
    }

    table.write_row([parcel.key.id.name(), status, parcel.edition else ""] + figures + [note])
  }

  table.take_text()
}

fn status_and_note(verdict: Verdict) -> (Text, Text) {
  match verdict {
    :measured(_, _) => ("final", "")
    :parcel_flaw(flaw) => (flaws.status_of(flaw), flaws.explain(flaw))
    :restriction_flaw(flaw) =>
      ("restrictions_unknown", "in the restrictions, {flaws.explain(flaw)}")
    :grid_too_coarse => ("grid_too_coarse", "no cell has its center in this parcel")
  }
}
