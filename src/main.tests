// These tests run the real main on a simulated network, disk and clock.
import tasks
import server/scenarios {
  checkpoint, kill, move_clock, power_loss, send_sigterm, set_disk_fault, start, wait,
}
import ./model { Device, Model, Step, as_modeled, likely_steps, opening_steps }
import ./samples { elm_plan }
import ./scenes/helpers {
  book, expect_told, in_full, load, receive, restart, send, subscribe, t, tenants, with_elm,
  with_server, with_tap_booked, with_tenants,
}

with scenarios

const settings: [Str] = [
  "--listen",
  "127.0.0.1:8090",
  "STAFF_TOKENS=office:token-for-testing-office",
  "PLUMBER_TOKENS=ann:token-for-testing-ann,bo:token-for-testing-bo",
]

// Only this file can name main, so the tests in scenes/ run it through this.
pub fn run_broker(scenario: fn()) { scenarios.run(main, settings: settings, () => scenario()) }

test "a shutdown doesn't wait for an idle client" {
  with_server(() => {
    expect load("office", "elm", elm_plan()).first() == "OK 7"
    since = checkpoint()
    send_sigterm()
    expect since.exit_codes() == [0]
    expect receive("office") == ["BYE stopping"]
  })
}

test "the broker doesn't start with tokens that are unclear" {
  scenarios.run(main, autostart: false, settings: settings, () => {
    since = checkpoint()
    start([
      each(
        "PLUMBER_TOKENS=ann:token-for-testing-office",
        "PLUMBER_TOKENS=a b:token-for-testing-ann",
      ),
    ])
    expect since.exit_codes() == [2]
  })
}

// ## Bookings

test "when a booking is started and canceled at once, just one of those happens" {
  with_elm(() => {
    expect book("ann", "leak tie", 9, 12) == ["OK 0"]
    (started, canceled) = simulate(
      only: [],
      () => tasks.all(() => send("ann", "START elm leak"), () => send("office", "CANCEL elm leak")),
    )
    expect [started, canceled].sorted() == [["ERR no-booking leak"], ["OK 0"]]
    expect send("bo", "REPAIRS elm").has("REPAIR leak ann {t(12)} tie") == (started == ["OK 0"])
  })
}

// ## Starting booked work with CLOSE

fn crash_and_reconnect() {
  kill()
  restart(tenants)
  for apartment in tenants { subscribe(apartment) }
}

test "tenants are told of booked work from its booking to the return, across a crash" {
  with_tenants(() => {
    request = each("START elm flue", "CLOSE elm flue boiler-feed")
    crashes_while_booked = each(true, false)
    expect_told("ann", "BOOK elm flue boiler-feed from=T09 until=T12", [
      "1W hot planned T09/T12",
      "1E hot planned T09/T12",
      "2E hot planned T09/T12",
    ])

    if crashes_while_booked { crash_and_reconnect() }
    expect send("new", "SUBSCRIBE elm 2E") == [
      "OK 3",
      "NOTICE elm 2E cold on",
      "NOTICE elm 2E hot on",
      "NOTICE elm 2E hot planned {t(9)}/{t(12)}",
    ]
    expect send("ann", "PREVIEW {request}").first() == "OK 6"
    expect send("ann", "BOOKINGS elm") == ["OK 1", "BOOKING flue ann {t(9)} {t(12)} boiler-feed"]
    expect_told("ann", request, [
      "1W hot off T12",
      "1W hot planned none",
      "1E hot off T12",
      "1E hot planned none",
      "2E hot off T12",
      "2E hot planned none",
    ])

    if not crashes_while_booked { crash_and_reconnect() }
    expect send("ann", "BOOKINGS elm") == ["OK 0"]
    expect send("ann", "REPAIRS elm") == ["OK 1", "REPAIR flue ann {t(12)} boiler-feed"]
    expect send("ann", "START elm flue") == ["ERR no-booking flue"]
    expect_told("ann", "FINISH elm flue", ["1W hot back", "1E hot back", "2E hot back"])
  })
}

fn expect_tap_still_booked() {
  expect send("ann", "BOOKINGS elm") == ["OK 1", "BOOKING tap ann {t(9)} {t(12)} top-floor"]
  expect receive("2E") == []
}

test "a CLOSE that gives booked work a new time never announces the old one" {
  with_tap_booked(() => {
    until = each("T14", "T10", "T08")
    expect_told("ann", "CLOSE elm tap top-floor until={until}", [
      "2E cold off {until}",
      "2E cold planned none",
    ])
  })
}

test "a CLOSE that starts a booking can shut one more valve" {
  with_tenants(() => {
    expect_told("ann", "BOOK elm leak east-foot from=T09 until=T12", [])
    expect_told("ann", "CLOSE elm leak east-foot tie", ["1E cold off T12", "2E cold off T12"])
    expect send("ann", "REPAIRS elm") == ["OK 1", "REPAIR leak ann {t(12)} east-foot tie"]
  })
}

test "nobody is told that water is off behind a booked valve that the CLOSE leaves out" {
  with_tenants(() => {
    expect_told("ann", "BOOK elm tap top-floor hot-link from=T09 until=T12", [
      "1E hot planned T09/T12",
      "2E cold planned T09/T12",
      "2E hot planned T09/T12",
    ])
    expect_told("ann", "CLOSE elm tap top-floor", [
      "1E hot planned none",
      "2E cold off T12",
      "2E cold planned none",
      "2E hot planned none",
    ])
    expect send("ann", "BOOKINGS elm\nREPAIRS elm")
      == ["OK 0", "OK 1", "REPAIR tap ann {t(12)} top-floor"]
    expect_told("ann", "CLOSE elm tap hot-link", ["1E hot off T12", "2E hot off T12"])
  })
}

test "later bookings stay when a CLOSE starts one" {
  with_tenants(() => {
    for (name, from) in [("a", 1), ("b", 2), ("c", 5)] {
      expect book("ann", "{name} top-floor", from, from + 1).first() == "OK 1"
    }

    expect receive("2E").last() == in_full("NOTICE elm 2E cold planned T01/T03 T05/T06")
    expect_told("ann", "CLOSE elm a top-floor", ["2E cold off T03", "2E cold planned T05/T06"])
    expect send("ann", "BOOKINGS elm")
      == ["OK 2", "BOOKING b ann {t(2)} {t(3)} top-floor", "BOOKING c ann {t(5)} {t(6)} top-floor"]
  })
}

test "a refused CLOSE leaves the booking and its warnings as they were" {
  with_tap_booked(() => {
    for (who, request, reply) in [
      ("ann", "CLOSE elm tap top-floor nope", "ERR no-valve nope"),
      ("ann", "CLOSE elm tap top-floor until=2020-05-01T09:00:00Z", "ERR past-time"),
      ("bo", "CLOSE elm tap top-floor", "ERR not-yours ann"),
      ("office", "CLOSE elm tap top-floor until={t(14)}", "ERR not-yours ann"),
    ] {
      for mode in ["PREVIEW ", ""] { expect send(who, mode + request) == [reply] }
      expect_tap_still_booked()
    }

    set_disk_fault(:full)
    expect send("ann", "CLOSE elm tap top-floor") == ["ERR not-saved"]
    expect_tap_still_booked()
    set_disk_fault(:ok)

    for n in 0..100 { expect send("ann", "CLOSE elm r{n} tie") == ["OK 0"] }
    expect send("ann", "CLOSE elm tap top-floor") == ["ERR too-many repairs"]
    expect_tap_still_booked()
    expect send("new", "SUBSCRIBE elm 2E").has("NOTICE elm 2E cold planned {t(9)}/{t(12)}")
  })
}

test "a CLOSE under another name leaves a booking of its valve alone" {
  with_tap_booked(() => {
    expect_told("ann", "CLOSE elm drip top-floor until=T08", ["2E cold off T08"])
    expect_tap_still_booked()
    expect book("ann", "drip tie", 9, 12) == ["ERR duplicate drip"]
    expect_told("ann", "START elm tap", ["2E cold still-off T12", "2E cold planned none"])
  })
}

test "when a CLOSE and a CANCEL of one booking come at once, the valve is shut either way" {
  with_tap_booked(() => {
    (_, canceled) = simulate(
      only: [],
      () => tasks.all(
        () => send("ann", "CLOSE elm tap top-floor"),
        () => send("office", "CANCEL elm tap"),
      ),
    )
    was_canceled = canceled == ["OK 1", "TELL 2E cold planned none"]
    expect was_canceled or canceled == ["ERR no-booking tap"]

    until: Text = if was_canceled { "unknown" } else { t(12) }
    expect send("bo", "BOOKINGS elm\nREPAIRS elm")
      == ["OK 0", "OK 1", "REPAIR tap ann {until} top-floor"]
    expect receive("2E").sorted()
      == ["NOTICE elm 2E cold off {until}", "NOTICE elm 2E cold planned none"]
  })
}

// ## A name that's also a valve's

test "a valve isn't taken for a name that was forgotten" {
  with_tenants(() => {
    for mode in ["PREVIEW ", ""] {
      expect send("ann", "{mode}CLOSE elm tie east-foot") == ["ERR duplicate tie"]
      expect send("ann", in_full("{mode}BOOK elm west-foot east-foot from=T09 until=T12"))
        == ["ERR duplicate west-foot"]
    }

    expect send("ann", "REPAIRS elm\nBOOKINGS elm") == ["OK 0", "OK 0"]
    expect_told("ann", "CLOSE elm tie tie east-foot", [
      "1E cold off unknown",
      "2E cold off unknown",
    ])
    expect_told("ann", "CLOSE elm tie hot-link", ["1E hot off unknown", "2E hot off unknown"])
  })
}

test "a CLOSE that starts a booking may leave out the valve that it's named after" {
  with_elm(() => {
    expect book("ann", "tie tie", 9, 12) == ["OK 0"]
    expect send("ann", "CLOSE elm tie east-foot") == ["OK 0"]
    expect send("ann", "BOOKINGS elm") == ["OK 0"]
    expect send("ann", "REPAIRS elm") == ["OK 1", "REPAIR tie ann {t(12)} east-foot"]
  })
}

test "a repair goes on when a new plan gives its name to a valve" {
  with_tenants(() => {
    expect_told("ann", "CLOSE elm leak east-foot", [])
    expect_told("office", "LOAD elm\n{elm_plan()}VALVE leak cellar west\nEND", [])
    expect_told("ann", "CLOSE elm leak tie", ["1E cold off unknown", "2E cold off unknown"])
    expect_told("ann", "FINISH elm leak", ["1E cold back", "2E cold back"])
  })
}

test "a booking can be replaced and started when a new plan gives its name to a valve" {
  with_tap_booked(() => {
    expect_told("office", "LOAD elm\n{elm_plan()}VALVE tap cellar west\nEND", [])
    expect_told("ann", "BOOK elm tap top-floor from=T10 until=T12", ["2E cold planned T10/T12"])
    request = each("START elm tap", "CLOSE elm tap top-floor")
    expect_told("ann", request, ["2E cold off T12", "2E cold planned none"])
  })
}

// ## The model

// Each device's connection is named after it. At an interlude the power fails.
fn take_step(edit expected: Model, step: Step) {
  match step {
    :ask(who, site, ask) => {
      request = expected.request(site, ask)
      preview = send(who.name, "PREVIEW {request}")
      expect send(who.name, request) == preview
      expect as_modeled(preview) == expected.answer(who, site, ask)
    }
    :subscribe(device, site, n) => {
      expect as_modeled(send(device.name, "SUBSCRIBE {site.name} {n}"))
        == expected.subscribe(device, site, n)
    }
    :wait_an_hour => {
      expected.wait_an_hour()
      move_clock(1h)
      wait(11s)
    }
    :interlude => {
      power_loss()
      restart(["prompt", "slow"])
      for (device, site, n) in expected.drop_subscriptions() {
        take_step(edit expected, :subscribe(device, site, n))
      }
    }
  }

  for device in Device.all {
    expect receive(device.name).sorted() == expected.take_news(device)
  }
}

test "every line that's sent agrees with the model, through power failures" (seed: u64) {
  set_time_limit(120s)
  with_server(() => {
    var expected = Model()
    for step in opening_steps() + likely_steps(seed, 70) { take_step(edit expected, step) }
  })
}
