import random
import ./county { Plot, answer_of, draw, tile_at }
import ./tracts { Form, Tract, box, random_tract }

const site = (0, 0, 40, 40)

test "a whole parcel has its area, its pieces and a counterclockwise ring" {
  parcels =
    stitch.stitch_all(county.gather(site, [Plot { id: 7, rectangles: [(20, 20, 150, 30)] }]))
  expect write(parcels, []).lines() == [
    `{"type":"FeatureCollection","features":[`,
    `{"type":"Feature","properties":{"kind":"parcel","layer":"parcels","id":"7","status":"whole",`
      + `"note":null,"edition":null,"area_m2":48285.17,"area_units":"1300","extent":100,"pieces":[`
      + `{"tile":"16/32768/32768","area_units":"800"},{"tile":"16/32769/32768","area_units":"500"}]},`
      + `"geometry":{"type":"MultiPolygon","coordinates":[[[`
      + `[0.001098633,-0.001098633],[0.001098633,-0.001647949],[0.008239746,-0.001647949],`
      + `[0.008239746,-0.001098633],[0.001098633,-0.001098633]]]]}}`,
    "]}",
  ]
}

test "an unfinished outline is drawn, and says why it has no area" {
  river = Plot { id: 1, rectangles: [(20, 20, 150, 30)], layer: "flood" }
  zones = county.gather_from(site, tile => if tile == tile_at(1, 0) {
    :missing("404")
  } else {
    answer_of(draw([river], tile), tile)
  })

  document = json.parse(write([], stitch.stitch_all(zones)))
  feature = document.at("features").item(0)
  properties = feature.at("properties")
  expect properties.at("kind").text() == "restriction"
  expect properties.at("status").text() == "missing_tile"
  expect properties.at("note").text() == "tile 16/32769/32768 is missing: 404"
  expect properties.at("area_m2").json() == "null" and properties.at("area_units").json() == "null"
  expect feature.at("geometry").at("type").text() == "MultiPolygon"
}

// Recovers the server's coordinates from the degrees, and the area from those.
fn twice_drawn_area(feature: json.Node) -> i128 {
  var total: i128 = 0
  for polygon in feature.at("geometry").at("coordinates").items() {
    for ring in polygon.items() {
      corners = ring.items().map(position => {
        place = mercator.place_at(position.item(0).float(), position.item(1).float())
          else panic("a corner is on the map")
        Point { x: (place.x + 2048) / 4096, y: (place.y + 2048) / 4096 }
      })

      total -= twice_area(geometry.loop_through(corners))
    }
  }

  total
}

test "what's written of any tract has exactly the area of its pieces" (seed: u64, form: Form) {
  var rng = random.new(seed), tract = random_tract(edit rng, form)
  tract.rings += [box(12_000, 0, 13_000, 900), box(12_200, 100, 12_400, 200).reversed()]
  parcels = stitch.stitch_all(
    tracts.gather_from((-8000, -8000, 13_000, 13_000), tile => tracts.serve([tract], tile))
  )
  document = json.parse(write(parcels, []))
  feature = document.at("features").item(0)
  pieces = feature.at("properties").at("pieces").items().list()
  expect feature.at("properties").at("area_units").text() == halved(twice_drawn_area(feature))
  expect pieces.sum(piece => piece.at("area_units").text().to_float() else panic("that's a number"))
    == feature.at("properties").at("area_units").text().to_float()
}

expect [0, 1, 4, 7, -1].map(twice => halved(twice)) == ["0", "0.5", "2", "3.5", "-0.5"]
