import ./samples { ann, bo, elm_court, elm_plan, hour, network_of, office }

// Elm Court, with Ann's repair "leak" holding two valves.
fn elm_with_leak() -> Building {
  var elm = elm_court()
  _ = elm.act(ann, "leak", :close(["tie", "east-foot"], none), hour(0))
  elm
}

fn numbered_valves(count: Int) -> List<Name> { List.filled_by(count, i => names.parse("v{i}")) }

// That's one more than a repair or a booking may have.
fn elm_with_201_more_valves() -> Building {
  lines = numbered_valves(201).map(valve => "VALVE {valve} west east")
  Building(network_of(elm_plan() + lines.join("\n")))
}

// ## Repairs

test "a valve stays shut until every repair has let it go" {
  var elm = elm_with_leak()
  expect elm.act(bo, "rust", :close(["tie"], none), hour(0)) == []
  expect elm.act(ann, "leak", each(Action.finish, :open(["east-foot", "tie", "tie"])), hour(0))
    == [Hold { valve: "tie", repair: "rust", plumber: "bo" }]
  expect elm.shut_valves().keys() == ["tie"]
  expect elm.act(bo, "rust", :finish, hour(0)) == [] and elm.shut_valves().is_empty()
}

test "closing a valve again changes nothing" {
  var elm = elm_with_leak()
  _ = elm.act(ann, "leak", :close(["tie"], none), hour(0))
  expect elm.repairs == elm_with_leak().repairs
}

test "a repair is its plumber's, though staff can wind it up" {
  var elm = elm_with_leak()
  expect elm.act(
    bo,
    "leak",
    each(Action.finish, :open(["tie"]), :close(["stopcock"], none)),
    hour(0),
  ) fails :not_yours("ann")
  expect elm.act(office, "leak", :close(["stopcock"], none), hour(0)) fails :not_yours("ann")
  expect elm.act(office, "leak", :open(["tie"]), hour(0)) == []
  expect elm.act(office, "leak", :finish, hour(0)) == [] and elm.repairs.is_empty()
}

test "an action on something that isn't there is refused whole" {
  var elm = elm_with_leak()
  expect elm.act(ann, "leak", :close(["stopcock", "boiler"], none), hour(0)) fails :no_valve(
    "boiler"
  )
  expect elm.act(ann, "leak", :open(["tie", "stopcock"]), hour(0)) fails :not_held("stopcock")
  expect elm.act(ann, "rust", each(Action.finish, :open(["tie"])), hour(0)) fails :no_repair("rust")
  expect elm.repairs == elm_with_leak().repairs
}

test "a new network keeps the repairs, and has to have the valves that they hold" {
  var elm = elm_with_leak()
  expect elm.replace_network(network_of(elm_plan().replace("VALVE tie", "PIPE"))) fails :valve_held(
    "tie"
  )

  larger = network_of(elm_plan() + "APARTMENT 3 top")
  elm.replace_network(larger)
  expect elm.network == larger and elm.repairs == elm_with_leak().repairs
}

test "a building has room for 100 repairs, and a repair for 200 valves" {
  var elm = elm_with_201_more_valves()
  for i in 0..100 { _ = elm.act(ann, "r{i}", :close(["v0"], none), hour(0)) }
  expect elm.act(ann, "r100", :close(["v0"], none), hour(0)) fails :too_many(:repairs)
  expect elm.act(ann, "r0", :close(numbered_valves(200), none), hour(0)) == []
  expect elm.act(ann, "r0", :close(["v200"], none), hour(0)) fails :too_many(:valves)
}

// ## Bookings

test "a booking has room for 200 valves, however often they're named" {
  var elm = elm_with_201_more_valves()
  elm.arrange(ann, "tap", :book(numbered_valves(200) + ["v0"], hour(9), hour(12)), hour(0))
  expect elm.arrange(
    ann,
    "tap",
    :book(numbered_valves(201), hour(9), hour(12)),
    hour(0),
  ) fails :too_many(:valves)
  expect elm.bookings["tap"].valves.keys() == numbered_valves(200)
}

test "a booking can't be made from this very moment" {
  var elm = elm_with_leak()
  expect elm.arrange(ann, "tap", :book(["tie"], hour(9), hour(12)), hour(9)) fails :past_time
  elm.arrange(ann, "tap", :book(["tie"], hour(9), hour(12)), hour(9) - 1us)
}

// ## Starting a booking

test "a booking can be started early or late, but not once its end has come" {
  var elm = elm_court()
  elm.arrange(ann, "tap", :book(["tie", "stopcock"], hour(9), hour(12)), hour(0))
  expect elm.shut_valves().is_empty()
  expect elm.arrange(ann, "tap", :start, hour(12)) fails :past_time
  expect elm.arrange(each(bo, office), "tap", :start, hour(9)) fails :not_yours("ann")

  elm.arrange(ann, "tap", :start, each(hour(1), hour(11)))
  expect elm.repairs["tap"]
    == Repair { plumber: "ann", valves: Set.of(["tie", "stopcock"]), until: hour(12) }
  expect elm.arrange(ann, "tap", :start, hour(11)) fails :no_booking("tap")
}

test "a booking can't be started as a 101st repair" {
  var elm = elm_with_leak()
  for i in 1..100 { _ = elm.act(ann, "r{i}", :close(["tie"], none), hour(0)) }
  elm.arrange(ann, "tap", :book(["tie"], hour(9), hour(12)), hour(0))
  expect elm.arrange(ann, "tap", :start, hour(9)) fails :too_many(:repairs)
  _ = elm.act(ann, "leak", :finish, hour(0))
  elm.arrange(ann, "tap", :start, hour(9))
}

test "a close starts a booking early or late, and needs a new time once its end has come" {
  var elm = elm_court()
  elm.arrange(ann, "tap", :book(["tie"], hour(9), hour(12)), hour(0))
  expect elm.act(ann, "tap", :close(["tie"], none), hour(12)) fails :past_time
  expect elm.bookings.has("tap") and elm.repairs.is_empty()

  (until, now) =
    each<(Moment?, Moment)>((none, hour(1)), (none, hour(12) - 1us), (hour(14), hour(12)))
  expect elm.act(ann, "tap", :close(["tie"], until), now) == []
  expect elm.bookings.is_empty()
  expect elm.repairs["tap"]
    == Repair { plumber: "ann", valves: Set.of(["tie"]), until: until else hour(12) }
}

test "a close can't start a booking with 201 valves" {
  var elm = elm_with_201_more_valves()
  elm.arrange(ann, "tap", :book(numbered_valves(200), hour(9), hour(12)), hour(0))
  expect elm.act(ann, "tap", :close(numbered_valves(201), none), hour(9)) fails :too_many(:valves)
  expect elm.bookings.has("tap") and elm.repairs.is_empty()
  expect elm.act(ann, "tap", :close(numbered_valves(200), none), hour(9)) == []
}
