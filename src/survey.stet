// The whole job for one site, apart from how tiles are fetched and results are saved.
import ./atlas { Answer, MaxTiles }
import ./geometry { Bounds }
import ./measure { GridMeters, Restrictions, Verdict }
import ./mercator { Meters, Tile }
import ./rules
import ./source { Source }
import ./stitch { Stitched }
import ./warnings

pub type GapMeters = Meters where 0 <= it <= 1000

pub data Plan {
  site: Bounds,  // In map units.
  grid: GridMeters,
  part_gap: GapMeters,
  max_tiles: MaxTiles,
  parcels: Source,
  restrictions: Source,
}

pub data Survey {
  parcels: List<Stitched>,
  verdicts: List<Verdict>,  // One for each parcel.
  restrictions: List<Stitched>,
  site_gaps: List<Text>,  // The site's missing or lacking tiles, which may hide whole outlines.
  warnings: List<Text>,
}

pub data NoParcels { site_gaps: List<Text>, warnings: List<Text> }

pub fn run(
  plan: Plan,
  fetch_parcels: fn([Tile]) -> List<Answer>,
  fetch_restrictions: fn([Tile]) -> List<Answer>,
) -> Survey {
  // Each verdict is beside its own parcel, and is only an area if that parcel is whole.
  claim if succeeds {
    result.verdicts.size == result.parcels.size and every at, parcel in result.parcels {
      if result.verdicts[at] is :measured(areas, _) {
        parcel.flaw is none and areas.whole == parcel.square_meters()
      }
    }
  }

  part_gap = mercator.length_at(plan.site.center(), plan.part_gap)
  county = atlas.gather(plan.parcels.zoom, [plan.site], part_gap, plan.max_tiles, fetch_parcels)
  parcels = stitch.stitch_all(county)
  parcel_gaps = warnings.site_gaps(county, plan.parcels, plan.site)
  parcel_warnings = warnings.about_server(county, plan.parcels, plan.max_tiles)
  if parcels.is_empty() {
    fail NoParcels {
      site_gaps: parcel_gaps,
      warnings: parcel_warnings + warnings.about_no_parcels(county, plan.parcels),
    }
  }

  map_rules = plan.restrictions.schema.rules.map(rule => rule.measured_at(plan.site.center()))
  setback = rules.largest_setback(map_rules)
  surroundings = parcels.flat_map(parcel => measure.surroundings_of(parcel, setback))

  // A parcel may run far off the site, and is measured all the way.
  areas = [plan.site] + parcels.flat_map(parcel => parcel.pieces.map(piece => piece.bounds))
  zones = atlas.gather(
    plan.restrictions.zoom,
    areas,
    part_gap: 0,
    plan.max_tiles,
    fetch_restrictions,
    surroundings,
  )
  outlines = stitch.stitch_all(zones)
  restrictions = Restrictions.of(zones, outlines, map_rules)

  cell = measure.cell_at(plan.site.center(), plan.grid)
  verdicts = parcels.map(parcel => measure.measure(parcel, restrictions, cell))
  Survey {
    parcels,
    verdicts,
    restrictions: outlines,
    site_gaps: parcel_gaps + warnings.site_gaps(restrictions.atlas, plan.restrictions, plan.site),
    warnings: parcel_warnings
      + warnings.about_server(restrictions.atlas, plan.restrictions, plan.max_tiles)
      + warnings.about_restrictions(restrictions.atlas, plan.restrictions),
  }
}

pub fn Survey.final_count(self) -> Size { @verdicts.count(verdict => verdict is :measured(_, _)) }

pub fn Survey.whole_restriction_count(self) -> Size {
  @restrictions.count(each => each.flaw is none)
}

pub fn Survey.is_complete(self) -> Bool {
  @site_gaps.is_empty()
    and @final_count() == @parcels.size
    and @whole_restriction_count() == @restrictions.size
}
