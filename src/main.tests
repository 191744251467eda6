// These tests run the real main on a simulated network, disk and clock.
import tasks
import server/scenarios {
  checkpoint, kill, move_clock, power_loss, send_sigterm, set_disk_fault, start, wait,
}
import ./model { Device, Model, Step, as_modeled, likely_steps, opening_steps }
import ./samples { elm_plan }
import ./scenes/helpers {
  book, expect_told, in_full, load, receive, restart, send, subscribe, t, tenants, with_elm,
  with_server, with_tap_booked, with_tenants,
}

with scenarios

const settings: [Str] = [
  "--listen",
  "127.0.0.1:8090",
  "STAFF_TOKENS=office:token-for-testing-office",
  "PLUMBER_TOKENS=ann:token-for-testing-ann,bo:token-for-testing-bo",
]

// Only this file can name main, so the tests in scenes/ run it through this.
pub fn run_broker(scenario: fn()) { scenarios.run(main, settings: settings, () => scenario()) }

test "a shutdown doesn't wait for an idle client" {
  with_server(() => {
    expect load("office", "elm", elm_plan()).first() == "OK 7"
    since = checkpoint()
    send_sigterm()
    expect since.exit_codes() == [0]
    expect receive("office") == ["BYE stopping"]
  })
}

test "the broker doesn't start with tokens that are unclear" {
  scenarios.run(main, autostart: false, settings: settings, () => {
    since = checkpoint()
    start([
      each(
        "PLUMBER_TOKENS=ann:token-for-testing-office",
        "PLUMBER_TOKENS=a b:token-for-testing-ann",
      ),
    ])
    expect since.exit_codes() == [2]
  })
}

// ## Bookings

test "bookings are listed by their start and then by name, and booking again replaces one whole" {
  with_elm(() => {
    expect book("ann", "c tie west-foot tie", 1, 20)[0].starts_with("OK")
    expect book("bo", "b tie", 9, 10)[0].starts_with("OK")
    expect book("office", "a tie", 9, 11)[0].starts_with("OK")
    later: List<Text> = ["BOOKING a office {t(9)} {t(11)} tie", "BOOKING b bo {t(9)} {t(10)} tie"]
    expect send("bo", "BOOKINGS elm")
      == ["OK 3", "BOOKING c ann {t(1)} {t(20)} tie west-foot"] + later

    expect book("ann", "c east-foot", 12, 13)[0].starts_with("OK")
    expect send("bo", "BOOKINGS elm")
      == ["OK 3"] + later + ["BOOKING c ann {t(12)} {t(13)} east-foot"]
    expect send("bo", "REPAIRS elm") == ["OK 0"]
  })
}

test "a booking is its maker's, though staff can cancel it" {
  with_elm(() => {
    for name in ["rust", "tap"] { expect book("bo", "{name} tie", 9, 12) == ["OK 0"] }
    for who in ["ann", "office"] { expect book(who, "rust tie", 9, 10) == ["ERR not-yours bo"] }
    expect send("ann", "CANCEL elm rust") == ["ERR not-yours bo"]
    expect send("office", "CANCEL elm rust") == ["OK 0"]
    expect send("bo", "PREVIEW CANCEL elm tap") == ["OK 0"]
    expect send("ann", "BOOKINGS elm") == ["OK 1", "BOOKING tap bo {t(9)} {t(12)} tie"]
    expect send("bo", "CANCEL elm tap") == ["OK 0"] and send("ann", "BOOKINGS elm") == ["OK 0"]
  })
}

test "when a booking and a repair pick one name at once, only one gets it" {
  with_elm(() => {
    replies = simulate(
      only: [],
      () => tasks.all(() => book("ann", "leak tie", 9, 12), () => send("bo", "CLOSE elm leak tie")),
    )
    expect replies == (["ERR duplicate leak"], ["OK 0"])
      or replies == (["OK 0"], ["ERR not-yours ann"])
  })
}

test "a request about a booking is told why it's refused" {
  with_elm(() => {
    expect send("ann", "CLOSE elm leak tie") == ["OK 0"]
      and book("ann", "tap tie", 9, 12) == ["OK 0"]
    for (request, reply) in [
      ("BOOK elm leak tie from={t(9)} until={t(12)}", "ERR duplicate leak"),
      ("FINISH elm tap", "ERR no-repair tap"),
      ("START elm leak", "ERR no-booking leak"),
      ("CANCEL elm leak", "ERR no-booking leak"),
      ("BOOK elm x tie from={t(9)} until={t(9)}", "ERR bad-time"),
      ("BOOK elm x tie from=2020-05-01T09:00:00Z until={t(9)}", "ERR past-time"),
      ("BOOK elm x tie from={t(9)}", "ERR syntax"),
      ("BOOK elm tap boiler from={t(9)} until={t(12)}", "ERR no-valve boiler"),
      ("BOOK oak x tie from={t(9)} until={t(12)}", "ERR no-building oak"),
      ("BOOKINGS oak", "ERR no-building oak"),
    ] {
      expect send("ann", request) == [reply]
    }

    for n in 1..50 { expect book("ann", "b{n} tie", 9, 12) == ["OK 0"] }
    expect book("ann", "b50 tie", 9, 12) == ["ERR too-many bookings"]
    expect book("ann", "tap tie", 10, 11) == ["OK 0"]
    expect send("ann", "CLOSE elm rust tie") == ["OK 0"]
  })
}

test "a new plan has to keep a booked valve, which never causes a KEEP-SHUT" {
  with_elm(() => {
    expect book("bo", "rust tie", 9, 12) == ["OK 0"]
    expect load("office", "elm", elm_plan().replace("VALVE tie", "PIPE")) == ["ERR valve-held tie"]
    expect load("office", "elm", elm_plan()) == ["OK 0"]
    expect send("ann", "CLOSE elm leak tie") == ["OK 0"]
      and send("ann", "FINISH elm leak") == ["OK 0"]
    expect send("bo", "BOOKINGS elm") == ["OK 1", "BOOKING rust bo {t(9)} {t(12)} tie"]
  })
}

test "when a booking is started and canceled at once, just one of those happens" {
  with_elm(() => {
    expect book("ann", "leak tie", 9, 12) == ["OK 0"]
    (started, canceled) = simulate(
      only: [],
      () => tasks.all(() => send("ann", "START elm leak"), () => send("office", "CANCEL elm leak")),
    )
    expect [started, canceled].sorted() == [["ERR no-booking leak"], ["OK 0"]]
    expect send("bo", "REPAIRS elm").has("REPAIR leak ann {t(12)} tie") == (started == ["OK 0"])
  })
}

// ## Warnings

test "two bookings on the ring make a spell that neither makes alone" {
  with_tenants(() => {
    expect_told("ann", "BOOK elm leak east-foot from=T09 until=T12", [])
    expect_told("bo", "BOOK elm rust tie from=T11 until=T14", [
      "1E cold planned T11/T12",
      "2E cold planned T11/T12",
    ])
    expect send("ann", "CANCEL elm rust") == ["ERR not-yours bo"]
    expect send("office", "START elm rust") == ["ERR not-yours bo"]
    expect_told("bo", "BOOK elm rust tie from=T12 until=T14", [
      "1E cold planned none",
      "2E cold planned none",
    ])
  })
}

test "spells that touch are one, and a fourth waits its turn" {
  with_tenants(() => {
    for (booking, warnings) in [
      ("a top-floor from=T01 until=T02", "T01/T02"),
      ("b top-floor from=T02 until=T03", "T01/T03"),
      ("c top-floor from=T05 until=T06", "T01/T03 T05/T06"),
      ("d top-floor from=T07 until=T08", "T01/T03 T05/T06 T07/T08"),
    ] {
      expect_told("ann", "BOOK elm {booking}", ["2E cold planned {warnings}"])
    }

    expect_told("ann", "BOOK elm e top-floor from=T09 until=T10", [])
    expect_told("office", "CANCEL elm c", ["2E cold planned T01/T03 T07/T08 T09/T10"])
  })
}

test "a booking and a repair make a spell together" {
  with_tenants(() => {
    expect_told("ann", "CLOSE elm leak east-foot until=T10", [])
    for (who, request, warnings) in [
      ("bo", "BOOK elm rust tie from=T09 until=T12", "T09/T10"),
      ("ann", "EXPECT elm leak unknown", "T09/T12"),
      ("ann", "FINISH elm leak", "none"),
    ] {
      expect_told(who, request, ["1E cold planned {warnings}", "2E cold planned {warnings}"])
    }
  })
}

test "a booking prolongs a present spell, and is a warning if that has no end" {
  with_tenants(() => {
    expect_told("ann", "CLOSE elm tap top-floor until=T10", ["2E cold off T10"])
    expect_told("bo", "BOOK elm rust top-floor from=T09 until=T12", ["2E cold still-off T12"])
    expect_told("ann", "EXPECT elm tap unknown", [
      "2E cold still-off unknown",
      "2E cold planned T09/T12",
    ])
    expect_told("ann", "FINISH elm tap", ["2E cold back"])
  })
}

test "if nobody comes, the warning stands until its end, and the water is never said to be off" {
  with_tenants(() => {
    (from, until) = (Clock.now().round_up(1s) + 1m, Clock.now().round_up(1s) + 2m)
    _ = send("ann", "BOOK elm tap top-floor from={from} until={until}")
    warning = "NOTICE elm 2E cold planned {from}/{until}".replace(".000", "")
    expect receive("2E") == [warning]

    wait(from + 30s - Clock.now())
    expect receive("2E") == []
    expect send("new", "SUBSCRIBE elm 2E")
      == ["OK 3", "NOTICE elm 2E cold on", warning, "NOTICE elm 2E hot on"]

    wait(until + 10s - Clock.now())
    expect receive("2E") == ["NOTICE elm 2E cold planned none"]
    expect send("ann", "START elm tap") == ["ERR no-booking tap"]
  })
}

test "a new plan warns the supplies that it adds, and not those that it removes" {
  with_tenants(() => {
    expect_told("ann", "BOOK elm tap top-floor from=T09 until=T12", ["2E cold planned T09/T12"])
    expect load("office", "elm", elm_plan().replace("VALVE top-floor", "PIPE"))
      == ["ERR valve-held top-floor"]

    plan = elm_plan().replace("APARTMENT 2E top hot-east", "APARTMENT 3E top")
    expect_told("office", "LOAD elm\n{plan}END", [
      "3E cold on",
      "3E cold planned T09/T12",
      "2E cold removed",
      "2E hot removed",
    ])
    expect_told("office", "LOAD elm\n{plan}PIPE west top\nEND", ["3E cold planned none"])
  })
}

// ## Starting booked work with CLOSE

fn crash_and_reconnect() {
  kill()
  restart(tenants)
  for apartment in tenants { subscribe(apartment) }
}

test "tenants are told of booked work from its booking to the return, across a crash" {
  with_tenants(() => {
    request = each("START elm flue", "CLOSE elm flue boiler-feed")
    crashes_while_booked = each(true, false)
    expect_told("ann", "BOOK elm flue boiler-feed from=T09 until=T12", [
      "1W hot planned T09/T12",
      "1E hot planned T09/T12",
      "2E hot planned T09/T12",
    ])

    if crashes_while_booked { crash_and_reconnect() }
    expect send("new", "SUBSCRIBE elm 2E") == [
      "OK 3",
      "NOTICE elm 2E cold on",
      "NOTICE elm 2E hot on",
      "NOTICE elm 2E hot planned {t(9)}/{t(12)}",
    ]
    expect send("ann", "PREVIEW {request}").first() == "OK 6"
    expect send("ann", "BOOKINGS elm") == ["OK 1", "BOOKING flue ann {t(9)} {t(12)} boiler-feed"]
    expect_told("ann", request, [
      "1W hot off T12",
      "1W hot planned none",
      "1E hot off T12",
      "1E hot planned none",
      "2E hot off T12",
      "2E hot planned none",
    ])

    if not crashes_while_booked { crash_and_reconnect() }
    expect send("ann", "BOOKINGS elm") == ["OK 0"]
    expect send("ann", "REPAIRS elm") == ["OK 1", "REPAIR flue ann {t(12)} boiler-feed"]
    expect send("ann", "START elm flue") == ["ERR no-booking flue"]
    expect_told("ann", "FINISH elm flue", ["1W hot back", "1E hot back", "2E hot back"])
  })
}

fn expect_tap_still_booked() {
  expect send("ann", "BOOKINGS elm") == ["OK 1", "BOOKING tap ann {t(9)} {t(12)} top-floor"]
  expect receive("2E") == []
}

test "a CLOSE that gives booked work a new time never announces the old one" {
  with_tap_booked(() => {
    until = each("T14", "T10", "T08")
    expect_told("ann", "CLOSE elm tap top-floor until={until}", [
      "2E cold off {until}",
      "2E cold planned none",
    ])
  })
}

test "a CLOSE that starts a booking can shut one more valve" {
  with_tenants(() => {
    expect_told("ann", "BOOK elm leak east-foot from=T09 until=T12", [])
    expect_told("ann", "CLOSE elm leak east-foot tie", ["1E cold off T12", "2E cold off T12"])
    expect send("ann", "REPAIRS elm") == ["OK 1", "REPAIR leak ann {t(12)} east-foot tie"]
  })
}

test "nobody is told that water is off behind a booked valve that the CLOSE leaves out" {
  with_tenants(() => {
    expect_told("ann", "BOOK elm tap top-floor hot-link from=T09 until=T12", [
      "1E hot planned T09/T12",
      "2E cold planned T09/T12",
      "2E hot planned T09/T12",
    ])
    expect_told("ann", "CLOSE elm tap top-floor", [
      "1E hot planned none",
      "2E cold off T12",
      "2E cold planned none",
      "2E hot planned none",
    ])
    expect send("ann", "BOOKINGS elm\nREPAIRS elm")
      == ["OK 0", "OK 1", "REPAIR tap ann {t(12)} top-floor"]
    expect_told("ann", "CLOSE elm tap hot-link", ["1E hot off T12", "2E hot off T12"])
  })
}

test "later bookings stay when a CLOSE starts one" {
  with_tenants(() => {
    for (name, from) in [("a", 1), ("b", 2), ("c", 5)] {
      expect book("ann", "{name} top-floor", from, from + 1).first() == "OK 1"
    }

    expect receive("2E").last() == in_full("NOTICE elm 2E cold planned T01/T03 T05/T06")
    expect_told("ann", "CLOSE elm a top-floor", ["2E cold off T03", "2E cold planned T05/T06"])
    expect send("ann", "BOOKINGS elm")
      == ["OK 2", "BOOKING b ann {t(2)} {t(3)} top-floor", "BOOKING c ann {t(5)} {t(6)} top-floor"]
  })
}

test "a refused CLOSE leaves the booking and its warnings as they were" {
  with_tap_booked(() => {
    for (who, request, reply) in [
      ("ann", "CLOSE elm tap top-floor nope", "ERR no-valve nope"),
      ("ann", "CLOSE elm tap top-floor until=2020-05-01T09:00:00Z", "ERR past-time"),
      ("bo", "CLOSE elm tap top-floor", "ERR not-yours ann"),
      ("office", "CLOSE elm tap top-floor until={t(14)}", "ERR not-yours ann"),
    ] {
      for mode in ["PREVIEW ", ""] { expect send(who, mode + request) == [reply] }
      expect_tap_still_booked()
    }

    set_disk_fault(:full)
    expect send("ann", "CLOSE elm tap top-floor") == ["ERR not-saved"]
    expect_tap_still_booked()
    set_disk_fault(:ok)

    for n in 0..100 { expect send("ann", "CLOSE elm r{n} tie") == ["OK 0"] }
    expect send("ann", "CLOSE elm tap top-floor") == ["ERR too-many repairs"]
    expect_tap_still_booked()
    expect send("new", "SUBSCRIBE elm 2E").has("NOTICE elm 2E cold planned {t(9)}/{t(12)}")
  })
}

test "a CLOSE under another name leaves a booking of its valve alone" {
  with_tap_booked(() => {
    expect_told("ann", "CLOSE elm drip top-floor until=T08", ["2E cold off T08"])
    expect_tap_still_booked()
    expect book("ann", "drip tie", 9, 12) == ["ERR duplicate drip"]
    expect_told("ann", "START elm tap", ["2E cold still-off T12", "2E cold planned none"])
  })
}

test "when a CLOSE and a CANCEL of one booking come at once, the valve is shut either way" {
  with_tap_booked(() => {
    (_, canceled) = simulate(
      only: [],
      () => tasks.all(
        () => send("ann", "CLOSE elm tap top-floor"),
        () => send("office", "CANCEL elm tap"),
      ),
    )
    was_canceled = canceled == ["OK 1", "TELL 2E cold planned none"]
    expect was_canceled or canceled == ["ERR no-booking tap"]

    until: Text = if was_canceled { "unknown" } else { t(12) }
    expect send("bo", "BOOKINGS elm\nREPAIRS elm")
      == ["OK 0", "OK 1", "REPAIR tap ann {until} top-floor"]
    expect receive("2E").sorted()
      == ["NOTICE elm 2E cold off {until}", "NOTICE elm 2E cold planned none"]
  })
}

// ## A name that's also a valve's

test "a valve isn't taken for a name that was forgotten" {
  with_tenants(() => {
    for mode in ["PREVIEW ", ""] {
      expect send("ann", "{mode}CLOSE elm tie east-foot") == ["ERR duplicate tie"]
      expect send("ann", in_full("{mode}BOOK elm west-foot east-foot from=T09 until=T12"))
        == ["ERR duplicate west-foot"]
    }

    expect send("ann", "REPAIRS elm\nBOOKINGS elm") == ["OK 0", "OK 0"]
    expect_told("ann", "CLOSE elm tie tie east-foot", [
      "1E cold off unknown",
      "2E cold off unknown",
    ])
    expect_told("ann", "CLOSE elm tie hot-link", ["1E hot off unknown", "2E hot off unknown"])
  })
}

test "a CLOSE that starts a booking may leave out the valve that it's named after" {
  with_elm(() => {
    expect book("ann", "tie tie", 9, 12) == ["OK 0"]
    expect send("ann", "CLOSE elm tie east-foot") == ["OK 0"]
    expect send("ann", "BOOKINGS elm") == ["OK 0"]
    expect send("ann", "REPAIRS elm") == ["OK 1", "REPAIR tie ann {t(12)} east-foot"]
  })
}

test "a repair goes on when a new plan gives its name to a valve" {
  with_tenants(() => {
    expect_told("ann", "CLOSE elm leak east-foot", [])
    expect_told("office", "LOAD elm\n{elm_plan()}VALVE leak cellar west\nEND", [])
    expect_told("ann", "CLOSE elm leak tie", ["1E cold off unknown", "2E cold off unknown"])
    expect_told("ann", "FINISH elm leak", ["1E cold back", "2E cold back"])
  })
}

test "a booking can be replaced and started when a new plan gives its name to a valve" {
  with_tap_booked(() => {
    expect_told("office", "LOAD elm\n{elm_plan()}VALVE tap cellar west\nEND", [])
    expect_told("ann", "BOOK elm tap top-floor from=T10 until=T12", ["2E cold planned T10/T12"])
    request = each("START elm tap", "CLOSE elm tap top-floor")
    expect_told("ann", request, ["2E cold off T12", "2E cold planned none"])
  })
}

// ## The model

// Each device's connection is named after it. At an interlude the power fails.
fn take_step(edit expected: Model, step: Step) {
  match step {
    :ask(who, site, ask) => {
      request = expected.request(site, ask)
      preview = send(who.name, "PREVIEW {request}")
      expect send(who.name, request) == preview
      expect as_modeled(preview) == expected.answer(who, site, ask)
    }
    :subscribe(device, site, n) => {
      expect as_modeled(send(device.name, "SUBSCRIBE {site.name} {n}"))
        == expected.subscribe(device, site, n)
    }
    :wait_an_hour => {
      expected.wait_an_hour()
      move_clock(1h)
      wait(11s)
    }
    :interlude => {
      power_loss()
      restart(["prompt", "slow"])
      for (device, site, n) in expected.drop_subscriptions() {
        take_step(edit expected, :subscribe(device, site, n))
      }
    }
  }

  for device in Device.all {
    expect receive(device.name).sorted() == expected.take_news(device)
  }
}

test "every line that's sent agrees with the model, through power failures" (seed: u64) {
  set_time_limit(120s)
  with_server(() => {
    var expected = Model()
    for step in opening_steps() + likely_steps(seed, 70) { take_step(edit expected, step) }
  })
}
