// The site, as the user gives it.
import ./geometry { Bounds }
import ./mercator { latitude_of, longitude_of, place_at }

// `bounds` is in map units.
pub data Site { bounds: Bounds }

pub Site is Shown {
  fn text(self) -> Text {
    (low, high) = (@bounds.low, @bounds.high)
    "{longitude_of(low)},{latitude_of(high)},{longitude_of(high)},{latitude_of(low)}"
  }
}

pub Site is FromText {
  misfit = "must be WEST,SOUTH,EAST,NORTH in degrees, between 85 south and 85 north"

  fn read(text: Str) -> Site? {
    [some(west), some(south), some(east), some(north)] =
      text.split(',').map(part => part.trim().to_float()) else return none
    (low, high) = (try place_at(west, north), try place_at(east, south))
    if low.x < high.x and low.y < high.y { Site { bounds: Bounds { low, high } } } else { none }
  }
}

test "a site is four numbers, in order" {
  expect Site.read("-122.5, 37.7,-122.4,37.8") is not none
  expect Site.read(each("", "1,2,3", "1,2,3,4,5", "3,2,1,4", "1,4,3,2", "1,2,1,4", "1,2,3,x"))
    is none
  expect Site.read(each("37.7,-122.5,37.8,-122.4", "1,2,3,nan", "1,2,181,4")) is none
}
