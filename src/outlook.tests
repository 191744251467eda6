import ./samples { ann, bo, elm_court, hour }

fn cold_in(building: Building, apartment: Name) -> Supply {
  of(building).supplies[Tap { apartment, side: :cold }]
}

// The apartment's cold warnings, in hours.
fn warned_in(building: Building, apartment: Name) -> List<(Int, Int)> {
  of(building)
    .status(Tap { apartment, side: :cold }).warnings
    .map(spell => (spell.start.seconds() / 3_600, spell.end.seconds() / 3_600))
}

fn Building.book(edit self, name: Name, valve: Name, from: Int, until: Int) {
  @arrange(bo, name, :book([valve], hour(from), hour(until)), hour(0))
}

test "with repairs in a row, water returns with the last, and on a loop with the first" {
  var elm = elm_court()
  _ = elm.act(ann, "east", :close(["east-foot"], hour(15)), hour(0))
  _ = elm.act(ann, "tie", :close(["tie"], hour(11)), hour(0))
  _ = elm.act(bo, "top", :close(["top-floor"], hour(13)), hour(0))
  expect cold_in(elm, "1W") == :on
  expect cold_in(elm, "1E") == :off(hour(11)) and cold_in(elm, "2E") == :off(hour(13))

  _ = elm.act(ann, "tie", :reschedule(none), hour(0))
  expect cold_in(elm, "1E") == :off(hour(15)) and cold_in(elm, "2E") == :off(hour(15))

  _ = elm.act(ann, "east", :reschedule(hour(13)), hour(0))
  expect cold_in(elm, "2E") == :off(hour(13))

  _ = elm.act(bo, "top", :reschedule(none), hour(0))
  expect cold_in(elm, "1E") == :off(hour(13)) and cold_in(elm, "2E") == :off(none)
}

test "closing another valve keeps the repair's time, unless it gives a new one" {
  var elm = elm_court()
  _ = elm.act(ann, "leak", :close(["tie"], hour(11)), hour(0))
  _ = elm.act(ann, "leak", :close(["east-foot"], none), hour(0))
  expect cold_in(elm, "1E") == :off(hour(11))
  _ = elm.act(ann, "leak", :close(["tie"], hour(12)), hour(0))
  expect cold_in(elm, "1E") == :off(hour(12))
}

test "booked work puts off a return only if it leaves no gap" {
  var elm = elm_court()
  _ = elm.act(ann, "tap", :close(["top-floor"], hour(10)), hour(0))
  elm.book("later", "stopcock", 12, 14)
  expect cold_in(elm, "2E") == :off(hour(10))
  elm.book("sooner", "top-floor", 10, 11)
  expect cold_in(elm, "2E") == :off(hour(11))
  elm.book("sooner", "top-floor", 9, 12)
  expect cold_in(elm, "2E") == :off(hour(14)) and cold_in(elm, "1E") == :on
}

test "the third warning runs to its end, however many bookings make it" {
  var elm = elm_court()
  for from in [11, 7, 6, 5, 3, 1, 9] { elm.book("b{from}", "top-floor", from, from + 1) }
  expect warned_in(elm, "2E") == [(1, 2), (3, 4), (5, 8)] and warned_in(elm, "1E") == []
}

test "the present spell isn't one of the three warnings" {
  var elm = elm_court()
  for from in [1, 3, 5, 7, 9] { elm.book("b{from}", "top-floor", from, from + 1) }
  _ = elm.act(ann, "tap", :close(["top-floor"], hour(1)), hour(0))
  expect cold_in(elm, "2E") == :off(hour(2)) and warned_in(elm, "2E") == [(3, 4), (5, 6), (7, 8)]
}

test "only a supply whose present spell has no end is warned of the bookings alone" {
  var elm = elm_court()
  _ = elm.act(ann, "tap", :close(["top-floor", "east-foot"], none), hour(0))
  elm.book("rust", "tie", 3, 4)
  elm.book("mains", "stopcock", 5, 6)
  expect cold_in(elm, "2E") == :off(none) and warned_in(elm, "2E") == [(5, 6)]
  expect cold_in(elm, "1E") == :on and warned_in(elm, "1E") == [(3, 4), (5, 6)]
}
