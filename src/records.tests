test "order and repeats make no difference" (some_records: List<Record>) {
  var once = Records.new(), twice = Records.new()
  once.add(some_records)
  twice.add(some_records.reversed())
  twice.add(some_records)
  expect once == twice and Set.of(once.all) == Set.of(some_records)
}
