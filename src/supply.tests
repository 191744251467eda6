import ./samples { elm_plan, network_of }

// The taps that have no water while these valves are shut.
fn dry_taps(plan: Str, valves: Str) -> Text {
  network = network_of(plan)
  wet = wet_points(network, Set.of(valves.words().map(word => names.parse(word))))
  dry = network.taps.keys().filter(tap => not wet.has(network.taps[tap]))
  dry.map(tap => "{tap.apartment} {tap.side.name}").join(", ")
}

test "a loop feeds from either end" {
  expect dry_taps(elm_plan(), each("", "west-foot", "east-foot", "tie")) == ""
  expect dry_taps(elm_plan(), "east-foot tie") == "1E cold, 2E cold"
}

test "hot water is off wherever its heater loses cold supply" {
  expect dry_taps(elm_plan(), "boiler-feed") == "1W hot, 1E hot, 2E hot"
  expect dry_taps(elm_plan(), "west-foot tie") == "1W cold, 1W hot, 1E hot, 2E hot"
}

test "a second heater keeps a circuit hot, and no water runs back through the first" {
  plan = elm_plan() + "HEATER spare east hot-east"
  expect dry_taps(plan, "west-foot tie") == "1W cold"
  expect dry_taps(plan, "west-foot tie hot-link") == "1W cold, 1W hot"
}

test "a second main feeds what the first can't" {
  plan = elm_plan() + "MAIN top"
  expect dry_taps(plan, "stopcock") == ""
  expect dry_taps(plan, "stopcock tie east-foot") == "lodge cold, 1W cold, 1W hot, 1E hot, 2E hot"
}

test "a pipe beside a valve bypasses it" {
  expect dry_taps(elm_plan(), "top-floor") == "2E cold"
  expect dry_taps(elm_plan() + "PIPE top east", "top-floor") == ""
}
