test "the best time stands, and medals add up" {
  var records = Records {}
  records.add(2, 900, [:smooth])
  records.add(2, 1000, [:smooth, :well_fed])
  records.add(1, 700, [])
  records.add(4, 800, [])
  records.add(1, 600, [])
  expect records.bests.get(2) == Best { ticks: 900, medals: [:smooth, :well_fed] }
  expect records.bests.get(1) == Best { ticks: 600, medals: [] }
  expect records.first_uncrossed() == 3
}
