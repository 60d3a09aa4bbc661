import random
import ./shapes { point }

test "a fence covers just what its ring does" (seed: u64) {
  var rng = random.new(seed), corners: List<Point> = [point(0, 0)]
  for at in 0..2 + rng.below(1000) {
    corners.push(point(corners[at].x + rng.below(9) - 4, corners[at].y + rng.below(9) - 4))
  }

  ring = geometry.loop_through(corners)
  fence = Fence.along(ring)
  for _ in 0..100 {
    corner = corners[rng.below(corners.size)]
    place = point(corner.x + rng.below(5) - 2, corner.y + rng.below(5) - 2)
    expect fence.covers(place) == geometry.covers(ring, place)
  }
}
