import ./samples { elm_plan, network_of }

test "a plan becomes a network" {
  network = network_of("""
    COLD a b  # a comment
    #another
    HOT c
    MAIN a #and a#third
    VALVE v a b
    HEATER h b c
    APARTMENT 1 b c
    """)
  expect network.mains == [Point(0)]
  expect network.links == [
    Link { kind: :valve("v"), from: Point(0), to: Point(1) },
    Link { kind: :heater, from: Point(1), to: Point(2) },
  ]
  expect network.taps == Map.of_pairs([
    (Tap { apartment: "1", side: :cold }, Point(1)),
    (Tap { apartment: "1", side: :hot }, Point(2)),
  ])
}

test "a doubtful line is refused" {
  for (line, expected) in [
    ("TANK t", "syntax"),
    ("COLD", "syntax"),
    ("PIPE west", "syntax"),
    ("COLD a/b", "bad-name"),
    ("HOT west", "duplicate west"),
    ("PIPE west west", "duplicate west"),
    ("VALVE tie west top", "duplicate tie"),
    ("HEATER tie west hot-west", "duplicate tie"),
    ("APARTMENT 1W east", "duplicate 1W"),
    ("PIPE west eats", "no-point eats"),
    ("MAIN hot-west", "wrong-side hot-west"),
    ("PIPE west hot-west", "wrong-side hot-west"),
    ("VALVE mixer hot-west west", "wrong-side west"),
    ("HEATER h hot-west hot-east", "wrong-side hot-west"),
    ("HEATER h west east", "wrong-side east"),
    ("APARTMENT 3 hot-west", "wrong-side hot-west"),
    ("APARTMENT 3 west east", "wrong-side east"),
    ("COLD attic", "unconnected attic"),
    ("HOT attic", "unconnected attic"),
  ] {
    expect network_of(elm_plan() + line) fails reason and reason.words() == expected
  }
}

expect network_of("COLD a\nMAIN a") fails :no_apartments

test "two risers aren't taken for one because their names have a #" {
  expect network_of("""
    COLD street riser#1 riser#2
    MAIN street
    VALVE one street riser#1
    VALVE two street riser#2
    APARTMENT 1 riser#1
    APARTMENT 2 riser#2
    """) fails :bad_name
}

// No part of a word may be dropped, since what's left could be another point's name.
test "a plan is refused if a stray mark follows any letter of any of its words" {
  lines = elm_plan().lines().filter(line => not line.starts_with("#")).map(line => copy line)
  for mark in "!\"#$%&'()*+,/:;<=>?@[\\]^`\{|}~é\u{0}\u{a0}".chars {
    for number, line in lines {
      for at in 1..=line.size {
        if line[at - 1] == ' ' { continue }
        var marked = copy lines
        marked[number].insert(at, "{mark}")
        expect network_of(marked.join("\n")) fails :bad_name | :syntax
      }
    }
  }
}
