// Compares a survey of a parcel in scattered parts with a plain model, which shares no code with
// it.
import random
import ./county { Plot, Rectangle, answer_of, area_of, draw, tile_at }
import ./flaws
import ./mercator { Tile }
import ./outline
import ./survey { GapMeters, Plan }

// Returns squares that are apart from each other. Some lie across a border, and none ends on one.
fn random_parts(edit rng: random.Rng) -> List<Rectangle> {
  var cells = Set.of([(1, 1)])
  for _ in 0..rng.below(12) { cells.add((rng.below(21) - 9, rng.below(21) - 9)) }
  cells.keys().map(((x, y)) => (x * 30 + 1, y * 30 + 1, x * 30 + 21, y * 30 + 21))
}

fn land_in(parts: [Rectangle], tile: Tile) -> List<Rectangle> {
  (left, top) = ((tile.x - county.first_tile) * 100, (tile.y - county.first_tile) * 100)
  parts
    .map(
      part => (max(part.0, left), max(part.1, top), min(part.2, left + 100), min(part.3, top + 100))
    )
    .filter(part => part.0 < part.2 and part.1 < part.3)
}

// The tiles within `gap` and a half units of the box around this land.
fn tiles_around(land: [Rectangle], gap: Int) -> List<Tile> {
  var box = land.first() else return []
  for part in land {
    box = (min(box.0, part.0), min(box.1, part.1), max(box.2, part.2), max(box.3, part.3))
  }

  widened = (box.0 - gap - 1, box.1 - gap - 1, box.2 + gap + 1, box.3 + gap + 1)
  var tiles = List<Tile>()
  for x in -6..=6 {
    for y in -6..=6 {
      if not land_in([widened], tile_at(x, y)).is_empty() { tiles.push(tile_at(x, y)) }
    }
  }

  tiles
}

// Returns the tiles that the parcel touches, starting from the site's.
fn tiles_touched(parts: [Rectangle], gap: Int, lost: Tile?) -> List<Tile> {
  var tiles: List<Tile> = [tile_at(0, 0)], done = 0
  while done < tiles.size {
    if tiles[done] != lost {
      for tile in tiles_around(land_in(parts, tiles[done]), gap) { tiles.push_unique(tile) }
    }

    done += 1
  }

  tiles
}

// A unit is 6.0945 m, as the grid measures it.
fn with_gap(site: Rectangle, gap: Int) -> Plan {
  part_gap = GapMeters.units((2 * gap + 1) * 60_945 / 200)
  Plan { ..county.plan_for(area_of(site)), grid: 10, part_gap }
}

type Trouble = sound | lost | renewed

test "a parcel has every part within the gap, or no area if a tile there is in trouble" (
  seed: u64,
  trouble: Trouble,
) {
  var rng = random.new(seed)
  parts = random_parts(edit rng)
  gap = rng.below(160)
  odd = tile_at(rng.below(7) - 3, 1 + rng.below(3))
  lost: Tile? = if trouble == :lost { odd } else { none }

  var asked = List<Tile>()
  found = survey.run(
    with_gap((10, 10, 90, 90), gap),
    tiles => tiles.map(tile => {
      asked.push(tile)
      bytes = draw([Plot { id: 1, rectangles: parts }], tile, margin: 0)
      edition = if trouble == :renewed and tile == odd { "2027" } else { "2026" }
      if tile == lost { :missing("503") } else { answer_of(bytes, tile, edition) }
    }),
    tiles => tiles.map(tile => answer_of([], tile)),
  )

  touched = tiles_touched(parts, gap, lost)
  expect asked.size == touched.size and Set.of(asked) == Set.of(touched)

  parcel = found.parcels[0]
  status = parcel.flaw.map(flaw => flaws.status_of(flaw))
  if trouble == :sound or not touched.has(odd) {
    land = touched.flat_map(tile => land_in(parts, tile))
    expect status is none and found.is_complete()
    expect outline.twice_joined_area(parcel.rings)
      == 2 * land.sum(part => (part.2 - part.0) * (part.3 - part.1))
  } else {
    expect status == if trouble == :lost { "missing_tile" } else { "mixed_editions" }
    expect found.final_count() == 0
  }
}

test "a parcel by the edge of the map isn't refused for the tiles that aren't there" {
  corner = -county.first_tile * county.extent
  lot = (corner + 5, corner + 5, corner + 20, corner + 20)
  parcels = survey.run(
    with_gap(lot, 150),
    tiles => tiles.map(tile => answer_of(draw([Plot { id: 1, rectangles: [lot] }], tile), tile)),
    tiles => tiles.map(tile => answer_of([], tile)),
  ).parcels
  expect parcels[0].flaw is none
}
