// Writes joined outlines as GeoJSON (RFC 7946).
import json { Json }
import ./flaws
import ./geometry { Edge, Point, twice_area }
import ./mercator { Units }
import ./outline { Polygon }
import ./source { Role }
import ./stitch { SquareMeters, Stitched }

// Nine places are a tenth of a millimeter.
type Degrees = Decimal(9)
type Position = (Degrees, Degrees)

data Feature { type: Text = "Feature", properties: Properties, geometry: Geometry? }
data Geometry { type: Text = "MultiPolygon", coordinates: List<List<List<Position>>> }

// Areas in the server's units are text, so that no reader rounds them.
data Properties {
  kind: Role,
  layer: Text,
  id: Text,
  status: Text,
  note: Text?,
  edition: Text?,
  area_m2: SquareMeters?,
  area_units: Text?,
  extent: Int,
  pieces: List<PieceArea>,
}

data PieceArea { tile: Text, area_units: Text }

Feature is Json { writes_null = true }
Properties is Json { writes_null = true }

// Each feature is on a line of its own.
pub fn write(parcels: [Stitched], restrictions: [Stitched]) -> Text {
  lines = parcels.map(each => json.encode(feature_of(:parcel, each)))
    + restrictions.map(each => json.encode(feature_of(:restriction, each)))
  `{"type":"FeatureCollection","features":[` + "\n{lines.join(",\n")}\n]}\n"
}

fn feature_of(kind: Role, stitched: Stitched) -> Feature {
  // An unfinished outline is drawn as far as it's known, but has no area.
  claim if stitched.flaw is not none {
    result.properties.area_m2 is none and result.properties.area_units is none
  }

  // Every ring of every polygon is written, corner by corner.
  claim (result.geometry is none) == (stitched.figure is :undrawable(_))
  claim if result.geometry is some(geometry) and stitched.figure is :polygons(polygons) {
    geometry.coordinates.size == polygons.size
      and every at, polygon in polygons { draws(geometry.coordinates[at], polygon, stitched.units) }
  }

  is_whole = stitched.flaw is none
  properties = Properties {
    kind,
    layer: stitched.key.layer,
    id: stitched.key.id.name(),
    status: if stitched.flaw is some(flaw) { flaws.status_of(flaw) } else { "whole" },
    note: stitched.flaw.map(flaw => flaws.explain(flaw)),
    edition: stitched.edition,
    area_m2: if is_whole { stitched.square_meters() } else { none },
    area_units: if is_whole { halved(outline.twice_joined_area(stitched.rings)) } else { none },
    extent: stitched.units.extent,
    pieces: stitched.pieces.map(piece => PieceArea {
      tile: piece.tile.name(piece.units.zoom),
      area_units: halved(twice_area(piece.land)),
    }),
  }

  geometry: Geometry? = match stitched.figure {
    :polygons(polygons) => Geometry {
      coordinates: polygons.map(polygon => rings_of(polygon, stitched.units)),
    }
    :undrawable(_) => none
  }

  Feature { properties, geometry }
}

fn halved(twice: i128) -> Text {
  "{if twice < 0 { "-" } else { "" }}{twice.abs() / 2}{if twice % 2 == 0 { "" } else { ".5" }}"
}

spec fn draws(written: [List<Position>], polygon: Polygon, units: Units) -> Bool {
  written.size == polygon.holes.size + 1
    and traces(written[0], polygon.outside, units)
    and every at, hole in polygon.holes { traces(written[at + 1], hole, units) }
}

spec fn traces(written: [Position], ring: [Edge], units: Units) -> Bool {
  written.size == ring.size + 1
    and written[0] == written[ring.size]
    and every at, edge in ring { written[ring.size - at] == position_of(edge.from, units) }
}

fn rings_of(polygon: Polygon, units: Units) -> List<List<Position>> {
  claim draws(result, polygon, units)

  ([polygon.outside] + polygon.holes).map(ring => positions_of(ring, units))
}

// GeoJSON's rings run the other way from a tile's, and end by repeating their first point.
fn positions_of(ring: [Edge], units: Units) -> List<Position> {
  claim traces(result, ring, units)

  corners = [ring[0].from] + ring.reversed().map(edge => edge.from)
  corners.map(corner => position_of(corner, units))
}

fn position_of(corner: Point, units: Units) -> Position {
  place = units.to_map(corner)
  (degrees(mercator.longitude_of(place)), degrees(mercator.latitude_of(place)))
}

fn degrees(angle: F64) -> Degrees {
  Degrees.from_float(angle, :half_even) else panic("a place on the map is within 180 degrees")
}
