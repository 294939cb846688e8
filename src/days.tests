import ./helpers { march }

test "a free day isn't on the calendar, in the past or too far ahead" {
  var db = State {}
  db.dates.insert(march(3), :open)
  expect free_until(db, march(2), march(4)) == [march(2), march(4)]
  expect free_until(db, march(2), march(2000)).last() == Date.of(2032, 3, 2)
}
