import random
import ./atlas { Answer }
import ./county { Plot, answer_of, draw, served, tile_at }
import ./tile_writer { Drawing }
import ./tracts { Corner, Form, Tract, box, random_tract }

const site = (10, 10, 40, 40)

// This runs through the first three tiles of the top row.
fn long_lot(take edition: Text? = none) -> Plot {
  Plot { id: 1, rectangles: [(20, 20, 250, 30)], edition }
}

fn stitched_from(serve: fn(Tile) -> Answer) -> Stitched {
  all = stitch_all(county.gather_from(site, serve))
  expect all.size == 1
  all[0]
}

test "a whole parcel has no flaw, and has its edition" {
  by_attribute = stitched_from(tile => served(long_lot("2026"), tile))
  expect by_attribute.flaw is none and by_attribute.edition == "2026"
  expect outline.twice_joined_area(by_attribute.rings) == 2 * 2300

  by_header = stitched_from(tile => served(long_lot(), tile, "May"))
  expect by_header.flaw is none and by_header.edition == "May"
}

test "a missing tile is a flaw" {
  gap = tile_at(each(1, 2), 0)
  parcel =
    stitched_from(tile => if tile == gap { :missing("404") } else { served(long_lot(), tile) })
  expect parcel.flaw == :missing_tile(gap.name(16), "404")
}

test "pieces from different editions are a flaw, by their attributes or their headers" {
  last = tile_at(2, 0)
  other: Text? = each(none, some("2027"))
  by_attribute =
    stitched_from(tile => served(long_lot(if tile == last { other } else { "2026" }), tile))
  expect by_attribute.flaw == :mixed_editions("2026", other) and by_attribute.edition is none

  by_header =
    stitched_from(tile => served(long_lot(), tile, if tile == last { other } else { "2026" }))
  expect by_header.flaw == :mixed_editions("2026", other)
}

test "a parcel that ends on a border needs the next tile, from the same edition" {
  lot = Plot { id: 1, rectangles: [(20, 20, 100, 30)] }
  (next, status): (Answer, Str?) = each(
    (answer_of([], tile_at(1, 0)), none),
    (served(lot, tile_at(1, 0), "2026"), none),
    (answer_of([], tile_at(1, 0), "2027"), some("mixed_editions")),
    (served(lot, tile_at(1, 0)), some("mixed_editions")),
    (Answer.missing("404"), some("missing_tile")),
  )
  parcel =
    stitched_from(tile => if tile == tile_at(0, 0) { served(lot, tile, "2026") } else { next })
  expect parcel.flaw.map(flaw => flaws.status_of(flaw)) == status
}

test "parcels are in the order of their numbers" {
  plots = [10, 9, 100].map(id => Plot { id, rectangles: [(20, 20, 30, 30)] })
  expect stitch_all(county.gather(site, plots)).map(each => each.key.id.name())
    == ["9", "10", "100"]
}

test "a cut that nothing meets is a flaw, whichever way it faces" {
  cross = Plot { id: 1, rectangles: [(20, -50, 30, 150), (-50, 20, 20, 30), (30, 20, 150, 30)] }
  gap = each(tile_at(1, 0), tile_at(-1, 0), tile_at(0, 1), tile_at(0, -1))
  parcel =
    stitched_from(tile => if tile == gap { answer_of([], tile) } else { served(cross, tile) })
  expect parcel.flaw == :open_cut(gap.name(16)) and parcel.open_cuts == [gap]
}

test "the sides of a cut may differ by rounding, but not by much more" {
  (south, is_whole) = each((59, true), (61, true), (58, true), (40, false), (80, false))
  parcel = stitched_from(tile => {
    plot = Plot {
      id: 1,
      rectangles: [(20, 20, 150, if tile == tile_at(0, 0) { 60 } else { south })],
    }

    served(plot, tile)
  })

  expect (parcel.flaw is none) == is_whole
  expect outline.twice_joined_area(parcel.rings) == 2 * (80 * 40 + 50 * (south - 20))
}

test "a polygon with no id is only whole if it's inside one tile" {
  (east, flaw): (Int, Flaw?) = each((90, none), (150, some(Flaw.no_id)))
  plot = Plot { id: none, rectangles: [(20, 20, east, 30)] }
  expect stitched_from(tile => served(plot, tile)).flaw == flaw
}

test "two features with one id may lie side by side, but not overlap" {
  (west, flaw): (Int, Flaw?) = each((30, none), (29, some(Flaw.overlapping_pieces)))
  plots = [
    Plot { id: 1, rectangles: [(20, 20, 30, 30)] },
    Plot { id: 1, rectangles: [(west, 20, 50, 30)] },
  ]
  expect stitched_from(tile => answer_of(draw(plots, tile), tile)).flaw == flaw
}

test "pieces in different units aren't joined" {
  finer = Drawing { id: 1, rings: [[(0, 40), (90, 40), (90, 60), (0, 60)]] }
  parcel = stitched_from(tile => if tile == tile_at(0, 0) {
    served(long_lot(), tile)
  } else {
    answer_of(tile_writer.layer("parcels", 200, [finer]), tile)
  })

  expect parcel.flaw == :mixed_extents and parcel.figure == :undrawable(:mixed_extents)
}

test "a second part that runs the wrong way isn't taken off the first" {
  lot = Drawing { id: 1, rings: [[(10, 10), (40, 10), (10, 40)], [(60, 60), (60, 70), (70, 60)]] }
  parcel = stitched_from(tile => answer_of(tile_writer.layer("parcels", 100, [lot]), tile))
  expect parcel.flaw == :stray_hole
}

test "an outline that crosses or overlaps itself is a flaw" {
  bow_tie: List<List<(Int, Int)>> = [[(10, 10), (90, 60), (90, 40), (10, 90)]]
  overlapping_parts: List<List<(Int, Int)>> = [
    [(10, 10), (50, 10), (50, 50), (10, 50)],
    [(40, 40), (80, 40), (80, 80), (40, 80)],
  ]
  lot = Drawing { id: 1, rings: each(bow_tie, overlapping_parts) }
  parcel = stitched_from(tile => answer_of(tile_writer.layer("parcels", 100, [lot]), tile))
  expect parcel.flaw == :tangled
}

test "a tangle is found in a long strip too, or in a small part that's far from the rest" {
  (strip, corner) = (box(50, 1000, 4050, 1030), box(200, 200, 280, 280))
  rings: List<List<Corner>> = each(
    [strip, strip],
    [[(50, 1000), (4050, 1020), (4050, 1010), (50, 1030)]],
    [corner, corner, box(3900, 3900, 3950, 3950)],
  )
  tract = Tract { id: 1, rings }
  expect followed_from_a_corner(tract, tile => tracts.serve([tract], tile)).flaw == :tangled
}

type Slip = sound | ring_twice | feature_twice | corners_swapped

// Returns a box of any size and proportions, in the square of this side that starts at `low`.
fn random_box(edit rng: random.Rng, low: Int, side: Int) -> List<Corner> {
  (width, height) = (4 + rng.below(side >> rng.below(10)), 4 + rng.below(side >> rng.below(10)))
  (west, north) = (low + rng.below(side - width + 5), low + rng.below(side - height + 5))
  box(west, north, west + width, north + height)
}

test "whatever its proportions, a whole outline has the area of its land, to within 2%" (
  seed: u64,
  slip: Slip,
  is_fine: Bool,
) {
  var rng = random.new(seed)
  extent = if is_fine { 1 << 20 } else { 4096 }
  for _ in 0..20 {
    body = random_box(edit rng, 1, extent / 2)
    part = random_box(edit rng, extent / 2 + 10, extent / 2 - 20)
    var features: List<List<List<Corner>>> = [[body, part]]
    var land = Tract { id: 1, rings: [body, part] }.twice_area()
    match slip {
      :sound => {}
      :ring_twice => features[0].push(part)
      :feature_twice => features.push([part])
      :corners_swapped => {
        features[0][1].swap(1, 2)
        land -= Tract { id: 1, rings: [part] }.twice_area() / 2
      }
    }

    bytes = tile_writer.layer("parcels", extent, features.map(rings => Drawing { id: 1, rings }))
    parcel = stitch_all(county.gather_from((0, 0, 100, 100), tile => answer_of(bytes, tile)))[0]
    if slip == :sound { expect parcel.flaw is none }
    if parcel.flaw is none {
      expect (outline.twice_joined_area(parcel.rings) - land).abs() * 50 <= max(land, 400)
    }
  }
}

// The corners are on a coarse lattice, so the parts that wind each way often have the same area.
test "any scribble that has land on the site has an outline" (seed: u64) {
  var rng = random.new(seed)
  for _ in 0..30 {
    start = [1000, 3400, 3696][rng.below(3)]
    rings = List.filled_by(1 + rng.below(2), _ => List.filled_by(4, _ => {
      (start + 400 * rng.below(3), 1000 + 400 * rng.below(3))
    }))

    tract = Tract { id: 1, rings }
    (west, north) = (start + 200 * rng.below(2), 1000 + 200 * rng.below(2))
    (east, south) = (start + 800 - 200 * rng.below(2), 1800 - 200 * rng.below(2))
    found = stitch_all(
      tracts.gather_from((west, north, east, south), tile => tracts.serve([tract], tile))
    )
    for x in west + 37..east by 100 {
      for y in north + 59..south by 100 {
        if tract.has((x, y)) and not tract.has_border_at((x, y)) { expect found.size == 1 }
      }
    }
  }
}

test "a tangle as small as rounding makes isn't a flaw" {
  lot = Drawing { id: 1, rings: [[(10, 10), (91, 10), (90, 9), (90, 90), (10, 90)]] }
  expect stitched_from(tile => answer_of(tile_writer.layer("parcels", 100, [lot]), tile)).flaw
    is none
}

test "a tangle may be 1% of the whole outline, however little of that is in its tile" {
  (south, flaw): (Int, Flaw?) = each((1125, none), (1135, some(Flaw.tangled)))
  tract = Tract { id: 1, rings: [box(3000, 1000, 4300, 2000), box(4150, 1000, 4250, south)] }
  expect followed_from_a_corner(tract, tile => tracts.serve([tract], tile)).flaw == flaw
}

fn followed_from_a_corner(tract: Tract, serve: fn(Tile) -> Answer) -> Stitched {
  all = stitch_all(tracts.gather_from(tract.site(), serve))
  expect all.size == 1
  all[0]
}

test "any tract comes back whole from one of its corners" (
  seed: u64,
  form: Form,
  has_margin: Bool,
) {
  var rng = random.new(seed)
  tract = random_tract(edit rng, form)
  parcel = followed_from_a_corner(
    tract,
    tile => tracts.serve([tract], tile, if has_margin { 64 } else { 0 }),
  )
  expect parcel.flaw is none

  // Rounding can pinch off a sharp tip, which is kept as a speck of its own.
  :polygons(polygons) = parcel.figure else panic("an outline with no flaw can be drawn")
  expect polygons[0].holes.size == tract.rings.size - 1
  expect polygons[1..].all(speck => geometry.twice_area(speck.outside) < 32)

  rings = polygons.flat_map(polygon => [polygon.outside] + polygon.holes)
  joined = Tract { ..tract, rings: rings.map(ring => tracts.corners_of(ring)) }
  expect tract.rings.all(ring => ring.all(corner => joined.has_corner(corner)))
  expect joined.rings.all(ring => ring.all(corner => tract.has_border_at(corner)))
  expect F64(joined.twice_area() - tract.twice_area()).abs() < tract.perimeter()
}

// Returns a farm with a hole of any depth along its slanted north side. Each of the hole's corners
// there is rounded to the nearest unit, and so may be just outside. A border is often close by.
fn random_farm_with_hole(edit rng: random.Rng) -> Tract {
  (west, north) = (4096 - rng.below(3000), 4096 - rng.below(600))
  (rise, depth) = (rng.below(1201) - 600, 1 + rng.below(400 >> rng.below(9)))
  var along = List<Corner>(), x = 100 + rng.below(1000)
  for _ in 0..2 + rng.below(4) {
    along.push((west + x, north + (2 * x * rise + 3000).floor_div(6000)))
    x += 1 + rng.below(400 >> rng.below(9))
  }

  hole = along.map(((x_on_side, y)) => (x_on_side, y + depth)) + along.reversed()
  outside: List<Corner> = [
    (west, north),
    (west + 3000, north + rise),
    (west + 3000, 6000),
    (west, 6000),
  ]
  Tract { id: 1, rings: [outside, hole] }
}

test "a farm with a hole along its side is whole, whichever way it faces and wherever it's cut" (
  seed: u64,
) {
  var rng = random.new(seed)
  farm = random_farm_with_hole(edit rng)
  margin = [0, 8, 64][rng.below(3)]
  for way in 0..8 {
    tract = farm.turned(way, (4096, 4096))
    parcel = followed_from_a_corner(tract, tile => tracts.serve([tract], tile, margin))
    area = outline.twice_joined_area(parcel.rings)
    expect parcel.flaw is none and F64(area - tract.twice_area()).abs() < tract.perimeter()
  }
}

test "a hair of land that rounding turns inside out doesn't cost a parcel its outline" {
  hair: List<Corner> = [(3812, 3998), (3848, 4046), (4255, 4592), (4170, 4478), (3939, 4170)]
  tract = Tract { id: 1, rings: [[(3512, 3500)] + hair + [(3812, 4002), (3512, 4500)]] }
  expect followed_from_a_corner(tract, tile => tracts.serve([tract], tile)).flaw is none
}

test "a tile isn't blamed for lacking a hair that it sent, and that trimming rounds away" {
  hair: List<Corner> = [(4042, 4039), (4257, 4049), (4085, 4042)]
  tract = Tract { id: 1, rings: [box(3000, 3000, 4096, 3800), hair] }
  expect followed_from_a_corner(tract, tile => tracts.serve([tract], tile)).flaw is none

  gap = tile_at(1, 0)
  dropped = followed_from_a_corner(
    tract,
    tile => tracts.serve(if tile == gap { [] } else { [tract] }, tile),
  )
  expect dropped.flaw == :open_cut(gap.name(16))
}

test "a sound tract is whole, wherever a hair-thin part of it crosses a border" (seed: u64) {
  var rng = random.new(seed)
  for _ in 0..20 {
    (x, y) = (4095 - rng.below(60), 4095 - rng.below(200))
    (east, south) = (1 + rng.below(60), rng.below(60))
    steps = 2 + rng.below(4)

    // Its third corner is beside a point on its long side, by one unit.
    hair = [(x, y), (x + east * steps, y + south * steps), (x + east, y + south + 1)]
    tract = Tract { id: 1, rings: [box(3000, 3000, 4096, 3800), hair] }
    parcel = followed_from_a_corner(tract, tile => tracts.serve([tract], tile))
    expect parcel.flaw is none and parcel.figure is :polygons(_)
  }
}

test "an outline is followed however thin it is, and needs each tile that it goes through" (
  seed: u64,
) {
  var rng = random.new(seed)
  margin = [0, 1, 8, 64][rng.below(4)]
  tract = tracts.random_dumbbell(edit rng, margin, ends: 2)
  parcel = followed_from_a_corner(tract, tile => tracts.serve([tract], tile, margin))
  area = outline.twice_joined_area(parcel.rings)
  expect parcel.flaw is none and F64(area - tract.twice_area()).abs() < tract.perimeter()

  (from, to) = tract.sides().max_by(((a, b)) => (b.0 - a.0).abs() + (b.1 - a.1).abs())
    else panic("it has a strip")
  (x, y) = ((from.0 + to.0) / 2, (from.1 + to.1) / 2)
  lost = tile_at(x.floor_div(tracts.extent), y.floor_div(tracts.extent))
  atlas = tracts.gather_from(tract.site(), tile => if tile == lost {
    :missing("503")
  } else {
    tracts.serve([tract], tile, margin)
  })

  expect stitch_all(atlas).all(each => each.flaw == :missing_tile(lost.name(16), "503"))
}

test "a cut that nothing meets is a flaw, even if it's narrow, slanted or notched" {
  lot = box(1000, 1000, 4000, 3000)
  rings: List<List<Corner>> = each(
    [lot, box(4000, 2000, 6000, 2002)],
    [lot, box(4000, 1000, 4090, 1010), [(4090, 1000), (4099, 1000), (4199, 3000), (4190, 3000)]],
    [lot, box(4000, 1000, 6000, 3000), box(4098, 1990, 4200, 2010).reversed()],
    [lot, box(4120, 1000, 6000, 3000)],
  )
  tract = Tract { id: 1, rings }
  gap = tile_at(1, 0)
  expect followed_from_a_corner(tract, tile => tracts.serve([tract], tile)).flaw is none

  parcel = followed_from_a_corner(
    tract,
    tile => tracts.serve(if tile == gap { [] } else { [tract] }, tile),
  )
  expect parcel.flaw == :open_cut(gap.name(16))
}

test "a detached part is followed from the margin of any tile that was fetched" {
  plot = Plot { id: 1, rectangles: [(20, 20, 30, 30), (202, 20, 250, 30)] }
  far = tile_at(2, 0)
  (answer, flaw): (Answer, Flaw?) = each(
    (served(plot, far), none),
    (answer_of([], far), some(Flaw.open_cut(far.name(16)))),
    (Answer.missing("404"), some(Flaw.missing_tile(far.name(16), "404"))),
  )
  atlas = county.gather_from((10, 10, 150, 40), tile => if tile == far {
    answer
  } else {
    served(plot, tile)
  })

  parcel = stitch_all(atlas)[0]
  expect parcel.flaw == flaw
  if flaw is none {
    expect outline.twice_joined_area(parcel.rings) == 2 * (100 + 480)
  }
}

type Trouble = lost | emptied | renewed

test "whichever tile of a tract is in trouble, it isn't passed off as whole" (
  seed: u64,
  form: Form,
  trouble: Trouble,
) {
  var rng = random.new(seed)
  tract = random_tract(edit rng, form)
  sound = followed_from_a_corner(tract, tile => tracts.serve([tract], tile))
  piece = sound.pieces[rng.below(sound.pieces.size)]
  answer: Answer = match trouble {
    :lost => :missing("404")
    :emptied => answer_of([], piece.tile)
    :renewed => answer_of(tracts.draw([tract], piece.tile), piece.tile, "2027")
  }

  atlas = tracts.gather_from(tract.site(), tile => if tile == piece.tile {
    answer
  } else {
    tracts.serve([tract], tile)
  })

  // There's none if the site's own tile is gone.
  for parcel in stitch_all(atlas) {
    status = parcel.flaw.map(flaw => flaws.status_of(flaw))
    match trouble {
      :lost => expect status == "missing_tile"
      :renewed => expect status == "mixed_editions"
      :emptied => if parcel.pieces.any(other => tract.shows_in_margin(other.tile, piece.tile)) {
        expect status == "open_cut"
      }
    }
  }
}
