// Making, listing and canceling bookings.
import tasks
import server/scenarios
import ../samples { elm_plan }
import ./helpers { book, load, send, t, with_elm }

with scenarios

test "bookings are listed by their start and then by name, and booking again replaces one whole" {
  with_elm(() => {
    expect book("ann", "c tie west-foot tie", 1, 20)[0].starts_with("OK")
    expect book("bo", "b tie", 9, 10)[0].starts_with("OK")
    expect book("office", "a tie", 9, 11)[0].starts_with("OK")
    later: List<Text> = ["BOOKING a office {t(9)} {t(11)} tie", "BOOKING b bo {t(9)} {t(10)} tie"]
    expect send("bo", "BOOKINGS elm")
      == ["OK 3", "BOOKING c ann {t(1)} {t(20)} tie west-foot"] + later

    expect book("ann", "c east-foot", 12, 13)[0].starts_with("OK")
    expect send("bo", "BOOKINGS elm")
      == ["OK 3"] + later + ["BOOKING c ann {t(12)} {t(13)} east-foot"]
    expect send("bo", "REPAIRS elm") == ["OK 0"]
  })
}

test "a booking is its maker's, though staff can cancel it" {
  with_elm(() => {
    for name in ["rust", "tap"] { expect book("bo", "{name} tie", 9, 12) == ["OK 0"] }
    for who in ["ann", "office"] { expect book(who, "rust tie", 9, 10) == ["ERR not-yours bo"] }
    expect send("ann", "CANCEL elm rust") == ["ERR not-yours bo"]
    expect send("office", "CANCEL elm rust") == ["OK 0"]
    expect send("bo", "PREVIEW CANCEL elm tap") == ["OK 0"]
    expect send("ann", "BOOKINGS elm") == ["OK 1", "BOOKING tap bo {t(9)} {t(12)} tie"]
    expect send("bo", "CANCEL elm tap") == ["OK 0"] and send("ann", "BOOKINGS elm") == ["OK 0"]
  })
}

test "a request about a booking is told why it's refused" {
  with_elm(() => {
    expect send("ann", "CLOSE elm leak tie") == ["OK 0"]
      and book("ann", "tap tie", 9, 12) == ["OK 0"]
    for (request, reply) in [
      ("BOOK elm leak tie from={t(9)} until={t(12)}", "ERR duplicate leak"),
      ("FINISH elm tap", "ERR no-repair tap"),
      ("START elm leak", "ERR no-booking leak"),
      ("CANCEL elm leak", "ERR no-booking leak"),
      ("BOOK elm x tie from={t(9)} until={t(9)}", "ERR bad-time"),
      ("BOOK elm x tie from=2020-05-01T09:00:00Z until={t(9)}", "ERR past-time"),
      ("BOOK elm x tie from={t(9)}", "ERR syntax"),
      ("BOOK elm tap boiler from={t(9)} until={t(12)}", "ERR no-valve boiler"),
      ("BOOK oak x tie from={t(9)} until={t(12)}", "ERR no-building oak"),
      ("BOOKINGS oak", "ERR no-building oak"),
    ] {
      expect send("ann", request) == [reply]
    }

    for n in 1..50 { expect book("ann", "b{n} tie", 9, 12) == ["OK 0"] }
    expect book("ann", "b50 tie", 9, 12) == ["ERR too-many bookings"]
    expect book("ann", "tap tie", 10, 11) == ["OK 0"]
    expect send("ann", "CLOSE elm rust tie") == ["OK 0"]
  })
}

test "a new plan has to keep a booked valve, which never causes a KEEP-SHUT" {
  with_elm(() => {
    expect book("bo", "rust tie", 9, 12) == ["OK 0"]
    expect load("office", "elm", elm_plan().replace("VALVE tie", "PIPE")) == ["ERR valve-held tie"]
    expect load("office", "elm", elm_plan()) == ["OK 0"]
    expect send("ann", "CLOSE elm leak tie") == ["OK 0"]
      and send("ann", "FINISH elm leak") == ["OK 0"]
    expect send("bo", "BOOKINGS elm") == ["OK 1", "BOOKING rust bo {t(9)} {t(12)} tie"]
  })
}

test "when a booking and a repair pick one name at once, only one gets it" {
  with_elm(() => {
    replies = simulate(
      only: [],
      () => tasks.all(() => book("ann", "leak tie", 9, 12), () => send("bo", "CLOSE elm leak tie")),
    )
    expect replies == (["ERR duplicate leak"], ["OK 0"])
      or replies == (["OK 0"], ["ERR not-yours ann"])
  })
}
