// Starting booked work, by START or by CLOSE.
import tasks
import server/scenarios { kill, set_disk_fault }
import ./helpers {
  book, expect_told, in_full, receive, restart, send, subscribe, t, tenants, with_elm,
  with_tap_booked, with_tenants,
}

with scenarios

fn crash_and_reconnect() {
  kill()
  restart(tenants)
  for apartment in tenants { subscribe(apartment) }
}

fn expect_tap_still_booked() {
  expect send("ann", "BOOKINGS elm") == ["OK 1", "BOOKING tap ann {t(9)} {t(12)} top-floor"]
  expect receive("2E") == []
}

test "tenants are told of booked work from its booking to the return, across a crash" {
  with_tenants(() => {
    request = each("START elm flue", "CLOSE elm flue boiler-feed")
    crashes_while_booked = each(true, false)
    expect_told("ann", "BOOK elm flue boiler-feed from=T09 until=T12", [
      "1W hot planned T09/T12",
      "1E hot planned T09/T12",
      "2E hot planned T09/T12",
    ])

    if crashes_while_booked { crash_and_reconnect() }
    expect send("new", "SUBSCRIBE elm 2E") == [
      "OK 3",
      "NOTICE elm 2E cold on",
      "NOTICE elm 2E hot on",
      "NOTICE elm 2E hot planned {t(9)}/{t(12)}",
    ]
    expect send("ann", "PREVIEW {request}").first() == "OK 6"
    expect send("ann", "BOOKINGS elm") == ["OK 1", "BOOKING flue ann {t(9)} {t(12)} boiler-feed"]
    expect_told("ann", request, [
      "1W hot off T12",
      "1W hot planned none",
      "1E hot off T12",
      "1E hot planned none",
      "2E hot off T12",
      "2E hot planned none",
    ])

    if not crashes_while_booked { crash_and_reconnect() }
    expect send("ann", "BOOKINGS elm") == ["OK 0"]
    expect send("ann", "REPAIRS elm") == ["OK 1", "REPAIR flue ann {t(12)} boiler-feed"]
    expect send("ann", "START elm flue") == ["ERR no-booking flue"]
    expect_told("ann", "FINISH elm flue", ["1W hot back", "1E hot back", "2E hot back"])
  })
}

// ## What a CLOSE can alter

test "a CLOSE that gives booked work a new time never announces the old one" {
  with_tap_booked(() => {
    until = each("T14", "T10", "T08")
    expect_told("ann", "CLOSE elm tap top-floor until={until}", [
      "2E cold off {until}",
      "2E cold planned none",
    ])
  })
}

test "a CLOSE that starts a booking can shut one more valve" {
  with_tenants(() => {
    expect_told("ann", "BOOK elm leak east-foot from=T09 until=T12", [])
    expect_told("ann", "CLOSE elm leak east-foot tie", ["1E cold off T12", "2E cold off T12"])
    expect send("ann", "REPAIRS elm") == ["OK 1", "REPAIR leak ann {t(12)} east-foot tie"]
  })
}

test "nobody is told that water is off behind a booked valve that the CLOSE leaves out" {
  with_tenants(() => {
    expect_told("ann", "BOOK elm tap top-floor hot-link from=T09 until=T12", [
      "1E hot planned T09/T12",
      "2E cold planned T09/T12",
      "2E hot planned T09/T12",
    ])
    expect_told("ann", "CLOSE elm tap top-floor", [
      "1E hot planned none",
      "2E cold off T12",
      "2E cold planned none",
      "2E hot planned none",
    ])
    expect send("ann", "BOOKINGS elm\nREPAIRS elm")
      == ["OK 0", "OK 1", "REPAIR tap ann {t(12)} top-floor"]
    expect_told("ann", "CLOSE elm tap hot-link", ["1E hot off T12", "2E hot off T12"])
  })
}

// ## What it leaves alone

test "later bookings stay when a CLOSE starts one" {
  with_tenants(() => {
    for (name, from) in [("a", 1), ("b", 2), ("c", 5)] {
      expect book("ann", "{name} top-floor", from, from + 1).first() == "OK 1"
    }

    expect receive("2E").last() == in_full("NOTICE elm 2E cold planned T01/T03 T05/T06")
    expect_told("ann", "CLOSE elm a top-floor", ["2E cold off T03", "2E cold planned T05/T06"])
    expect send("ann", "BOOKINGS elm")
      == ["OK 2", "BOOKING b ann {t(2)} {t(3)} top-floor", "BOOKING c ann {t(5)} {t(6)} top-floor"]
  })
}

test "a refused CLOSE leaves the booking and its warnings as they were" {
  with_tap_booked(() => {
    for (who, request, reply) in [
      ("ann", "CLOSE elm tap top-floor nope", "ERR no-valve nope"),
      ("ann", "CLOSE elm tap top-floor until=2020-05-01T09:00:00Z", "ERR past-time"),
      ("bo", "CLOSE elm tap top-floor", "ERR not-yours ann"),
      ("office", "CLOSE elm tap top-floor until={t(14)}", "ERR not-yours ann"),
    ] {
      for mode in ["PREVIEW ", ""] { expect send(who, mode + request) == [reply] }
      expect_tap_still_booked()
    }

    set_disk_fault(:full)
    expect send("ann", "CLOSE elm tap top-floor") == ["ERR not-saved"]
    expect_tap_still_booked()
    set_disk_fault(:ok)

    for n in 0..100 { expect send("ann", "CLOSE elm r{n} tie") == ["OK 0"] }
    expect send("ann", "CLOSE elm tap top-floor") == ["ERR too-many repairs"]
    expect_tap_still_booked()
    expect send("new", "SUBSCRIBE elm 2E").has("NOTICE elm 2E cold planned {t(9)}/{t(12)}")
  })
}

test "a CLOSE under another name leaves a booking of its valve alone" {
  with_tap_booked(() => {
    expect_told("ann", "CLOSE elm drip top-floor until=T08", ["2E cold off T08"])
    expect_tap_still_booked()
    expect book("ann", "drip tie", 9, 12) == ["ERR duplicate drip"]
    expect_told("ann", "START elm tap", ["2E cold still-off T12", "2E cold planned none"])
  })
}

// ## Races

test "when a booking is started and canceled at once, just one of those happens" {
  with_elm(() => {
    expect book("ann", "leak tie", 9, 12) == ["OK 0"]
    (started, canceled) = simulate(
      only: [],
      () => tasks.all(() => send("ann", "START elm leak"), () => send("office", "CANCEL elm leak")),
    )
    expect [started, canceled].sorted() == [["ERR no-booking leak"], ["OK 0"]]
    expect send("bo", "REPAIRS elm").has("REPAIR leak ann {t(12)} tie") == (started == ["OK 0"])
  })
}

test "when a CLOSE and a CANCEL of one booking come at once, the valve is shut either way" {
  with_tap_booked(() => {
    (_, canceled) = simulate(
      only: [],
      () => tasks.all(
        () => send("ann", "CLOSE elm tap top-floor"),
        () => send("office", "CANCEL elm tap"),
      ),
    )
    was_canceled = canceled == ["OK 1", "TELL 2E cold planned none"]
    expect was_canceled or canceled == ["ERR no-booking tap"]

    until: Text = if was_canceled { "unknown" } else { t(12) }
    expect send("bo", "BOOKINGS elm\nREPAIRS elm")
      == ["OK 0", "OK 1", "REPAIR tap ann {until} top-floor"]
    expect receive("2E").sorted()
      == ["NOTICE elm 2E cold off {until}", "NOTICE elm 2E cold planned none"]
  })
}
