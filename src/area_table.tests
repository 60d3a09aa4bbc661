import ./county { Plot }

const site = (0, 0, 100, 100)

fn parcels(take edition: Text?) -> List<Stitched> {
  stitch.stitch_all(county.gather(site, [Plot { id: 7, rectangles: [(20, 20, 30, 30)], edition }]))
}

fn row_for(verdict: Verdict, take edition: Text? = none) -> Text {
  write(parcels(edition), [verdict]).lines()[1]
}

test "a final row has its areas" {
  zones = county.gather(site, [Plot { id: 1, rectangles: [(0, 0, 25, 50)], layer: "flood" }])
  verdict = measure.measure(parcels(none)[0], measure.Restrictions.of(zones, []), 10_000)
  expect write(parcels("2026"), [verdict]).lines() == [
    "parcel,status,edition,area_m2,restricted_m2,open_m2,restricted_by,note",
    "7,final,2026,3714.24,1857.12,1857.12,flood,",
  ]
}

test "any other row has none, and says why" {
  expect row_for(:parcel_flaw(:mixed_editions("May", none)))
    == "7,mixed_editions,,,,,,editions differ: May and none"
  expect row_for(:restriction_flaw(:missing_tile("1/0/0", "404")))
    == `7,restrictions_unknown,,,,,,"in the restrictions, tile 1/0/0 is missing: 404"`
  expect row_for(:grid_too_coarse) == "7,grid_too_coarse,,,,,,no cell has its center in this parcel"
}

test "each flaw has the status that README.md gives it" {
  (flaw, status): (flaws.Flaw, Text) = each(
    (flaws.Flaw.missing_tile("1/0/0", "404"), "missing_tile"),
    (flaws.Flaw.mixed_editions(none, "May"), "mixed_editions"),
    (flaws.Flaw.open_cut("1/0/0"), "open_cut"),
    (flaws.Flaw.no_id, "no_id"),
    (flaws.Flaw.mixed_extents, "bad_geometry"),
    (flaws.Flaw.overlapping_pieces, "bad_geometry"),
    (flaws.Flaw.stray_hole, "bad_geometry"),
    (flaws.Flaw.tangled, "bad_geometry"),
  )
  expect row_for(:parcel_flaw(flaw)).starts_with("7,{status},,,,,,")
}

test "a server can't put a formula in the table" {
  expect csv.rows(row_for(:grid_too_coarse, "=1+1"), ',')[0][2] == "'=1+1"
}
