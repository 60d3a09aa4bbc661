import ./shapes { hole, polygon, rectangle }

test "land that's covered twice, or inside out, is tangled" {
  (shape, land, tangled): (List<Edge>, F64, F64) = each(
    (polygon([(0, 0), (9, 3), (2, 8)]), 33.0, 0.0),
    (rectangle(0, 0, 10, 10) + hole(rectangle(2, 2, 4, 4)), 96.0, 0.0),
    (rectangle(0, 0, 10, 10) + rectangle(2, 2, 4, 4), 100.0, 4.0),
    (rectangle(0, 0, 10, 10) + hole(rectangle(9, 2, 14, 3)), 103.0, 4.0),
    (polygon([(0, 0), (4000, 1), (4000, 0), (0, 1)]), 2000.0, 1000.0),
  )
  var tally = Tally {}
  tally.add(shape)
  expect (tally.land - land).abs() < 0.001 and (tally.tangled - tangled).abs() < 0.001
}
