// Compares a survey under some rules with a plain model, which looks at each cell's center and
// knows nothing of tiles.
import random
import ./atlas { Answer }
import ./county { answer_of, plain_schema, tile_at }
import ./geometry { Bounds }
import ./measure { Verdict }
import ./mercator { Tile }
import ./rules { Filter, Rule, SetbackMeters }
import ./sheet { Schema }
import ./survey { Plan }
import ./tracts { Corner, Form, Tract, random_tract }

// As the grid measures it at the equator.
const unit_meters = 0.148_791

const names: List<Text> = ["flood", "pipe"]
const classes: List<Text> = ["A", "B"]

data Scene { lot: Tract, features: List<Tract>, rules: List<Rule>, margin: Int }

fn random_scene(seed: u64) -> Scene {
  var rng = random.new(seed)
  lot = random_tract(edit rng, Form.all[rng.below(3)])
  features = List.filled_by(1 + rng.below(4), at => random_feature(edit rng, at + 1))
  rules = List.filled_by(1 + rng.below(4), at => Rule {
    line: at + 2,
    name: names[rng.below(2)],
    layer: "zones",
    filter: if rng.below(4) == 0 {
      none
    } else {
      Filter { attribute: "class", value: classes[rng.below(2)] }
    },
    setback: SetbackMeters.units(rng.below(1 + [0, 5000, 20_000, 50_000][rng.below(4)])),
  })

  Scene { lot, features, rules, margin: [0, 8, 64][rng.below(3)] }
}

fn random_feature(edit rng: random.Rng, id: Int) -> Tract {
  tract = random_tract(edit rng, Form.all[rng.below(3)])
  kind = 1 + rng.below(3)
  (east, south) = ((rng.below(3) - 1) * tracts.extent, (rng.below(3) - 1) * tracts.extent)
  rings = tract.rings.map(ring => ring.map(((x, y)) => (x + east, y + south)))
  Tract {
    id: if rng.below(2) == 0 { id } else { none },
    rings: if kind == 1 { rings[0].map(corner => List.filled(1, corner)) } else { rings },
    layer: "zones",
    attributes: [("class", classes[rng.below(2)])],
    kind,
  }
}

fn Scene.schema(self) -> Schema { Schema { ..plain_schema, rules: @rules } }

fn Scene.plan(self) -> Plan {
  Plan { ..county.plan_for(tracts.area_of(@lot.site()), @schema()), grid: 50, part_gap: 0 }
}

fn Scene.answer_for(self, tile: Tile) -> Answer {
  answer_of(tracts.draw(@features, tile, @margin), tile, schema: @schema())
}

fn Scene.verdict(self, lost: Tile? = none) -> Verdict {
  found = survey.run(
    @plan(),
    tiles => tiles.map(tile => tracts.serve([@lot], tile)),
    tiles => tiles.map(tile => if tile == lost { :missing("503") } else { @answer_for(tile) }),
  )

  found.verdicts[0]
}

// The centers of all the cells that the lot could have.
fn Scene.centers(self) -> List<Corner> {
  cell = measure.cell_at(@plan().site.center(), @plan().grid)
  Bounds { low, high } = tracts.area_of((-8000, -8000, 12_000, 12_000))
  unit = (high.x - low.x) / 20_000
  var along = List<Int>()
  for at in low.x / cell..high.x / cell { along.push((at * cell + cell / 2 - low.x) / unit - 8000) }

  along.flat_map(x => along.map(y => (x, y)))
}

// Rounding moves a center by up to a unit each way, and an edge by under 1.5 units.
const slack = 3.0

// With `spare` added to every setback, even one of 0.
fn restricts(rule: Rule, feature: Tract, center: Corner, spare: F64) -> Bool {
  if rule.filter is some(filter) and not feature.attributes.has((filter.attribute, filter.value)) {
    return false
  }

  distance = F64(rule.setback.units) / 100.0 / unit_meters + spare
  is_inside = feature.kind == 3 and feature.has(center)
  if distance < 0.0 {
    is_inside and not feature.has_border_at(center, -distance)
  } else {
    is_inside or feature.has_border_at(center, distance)
  }
}

// `area` is in hundredths, as `whole` is.
fn Scene.expect_area(self, rules: [Rule], area: Int, whole: Int) {
  var cells = 0, unsure = 0, fewest = 0, most = 0
  for center in @centers() {
    if @lot.has_border_at(center, slack) {
      unsure += 1
    } else if @lot.has(center) {
      cells += 1
      if rules.any(rule => @features.any(each => restricts(rule, each, center, -slack))) {
        fewest += 1
      }

      if rules.any(rule => @features.any(each => restricts(rule, each, center, slack))) {
        most += 1
      }
    }
  }

  expect whole * fewest / (cells + unsure)
    <= area
    <= (whole * (most + unsure)).ceil_div(cells + unsure)
}

fn Scene.expect_areas(self) {
  :measured(areas, shares) = @verdict() else panic("every tile is sound")
  @expect_area(@rules, areas.restricted.units, areas.whole.units)
  for name in names {
    area = shares.filter(share => share.name == name).sum(share => share.area.units)
    @expect_area(@rules.filter(rule => rule.name == name), area, areas.whole.units)
    expect area <= areas.restricted.units
  }

  expect areas.restricted <= shares.sum(share => share.area)
}

test "each name's area, and the whole restricted area, match a look at each cell's center" (
  seed: u64,
) {
  random_scene(seed).expect_areas()
}

test "a polygon's setback is measured from all of it, however thin" (seed: u64, has_id: Bool) {
  var rng = random.new(seed)
  scene = random_scene(seed)
  dumbbell = tracts.random_dumbbell(edit rng, scene.margin, ends: rng.below(3))
  ditch = Tract { ..dumbbell, id: if has_id { 1 } else { none }, layer: "zones" }
  rule = Rule { line: 2, name: "flood", layer: "zones", filter: none, setback: 100 }
  Scene { ..scene, features: [ditch], rules: [rule] }.expect_areas()
}

type Step = Int where -3 <= it <= 3

test "whichever tile is lost, a parcel has the same areas or none" (
  seed: u64,
  place: (Step, Step),
) {
  scene = random_scene(seed)
  verdict = scene.verdict(lost: tile_at(place.0, place.1))
  expect verdict is :restriction_flaw(:missing_tile(_, _)) or verdict == scene.verdict()
}
