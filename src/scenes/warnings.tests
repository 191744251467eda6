// What tenants are warned of, as bookings and repairs come and go.
import server/scenarios { wait }
import ../samples { elm_plan }
import ./helpers { expect_told, load, receive, send, with_tenants }

with scenarios

test "two bookings on the ring make a spell that neither makes alone" {
  with_tenants(() => {
    expect_told("ann", "BOOK elm leak east-foot from=T09 until=T12", [])
    expect_told("bo", "BOOK elm rust tie from=T11 until=T14", [
      "1E cold planned T11/T12",
      "2E cold planned T11/T12",
    ])
    expect send("ann", "CANCEL elm rust") == ["ERR not-yours bo"]
    expect send("office", "START elm rust") == ["ERR not-yours bo"]
    expect_told("bo", "BOOK elm rust tie from=T12 until=T14", [
      "1E cold planned none",
      "2E cold planned none",
    ])
  })
}

test "spells that touch are one, and a fourth waits its turn" {
  with_tenants(() => {
    for (booking, warnings) in [
      ("a top-floor from=T01 until=T02", "T01/T02"),
      ("b top-floor from=T02 until=T03", "T01/T03"),
      ("c top-floor from=T05 until=T06", "T01/T03 T05/T06"),
      ("d top-floor from=T07 until=T08", "T01/T03 T05/T06 T07/T08"),
    ] {
      expect_told("ann", "BOOK elm {booking}", ["2E cold planned {warnings}"])
    }

    expect_told("ann", "BOOK elm e top-floor from=T09 until=T10", [])
    expect_told("office", "CANCEL elm c", ["2E cold planned T01/T03 T07/T08 T09/T10"])
  })
}

test "a booking and a repair make a spell together" {
  with_tenants(() => {
    expect_told("ann", "CLOSE elm leak east-foot until=T10", [])
    for (who, request, warnings) in [
      ("bo", "BOOK elm rust tie from=T09 until=T12", "T09/T10"),
      ("ann", "EXPECT elm leak unknown", "T09/T12"),
      ("ann", "FINISH elm leak", "none"),
    ] {
      expect_told(who, request, ["1E cold planned {warnings}", "2E cold planned {warnings}"])
    }
  })
}

test "a booking prolongs a present spell, and is a warning if that has no end" {
  with_tenants(() => {
    expect_told("ann", "CLOSE elm tap top-floor until=T10", ["2E cold off T10"])
    expect_told("bo", "BOOK elm rust top-floor from=T09 until=T12", ["2E cold still-off T12"])
    expect_told("ann", "EXPECT elm tap unknown", [
      "2E cold still-off unknown",
      "2E cold planned T09/T12",
    ])
    expect_told("ann", "FINISH elm tap", ["2E cold back"])
  })
}

test "if nobody comes, the warning stands until its end, and the water is never said to be off" {
  with_tenants(() => {
    (from, until) = (Clock.now().round_up(1s) + 1m, Clock.now().round_up(1s) + 2m)
    _ = send("ann", "BOOK elm tap top-floor from={from} until={until}")
    warning = "NOTICE elm 2E cold planned {from}/{until}".replace(".000", "")
    expect receive("2E") == [warning]

    wait(from + 30s - Clock.now())
    expect receive("2E") == []
    expect send("new", "SUBSCRIBE elm 2E")
      == ["OK 3", "NOTICE elm 2E cold on", warning, "NOTICE elm 2E hot on"]

    wait(until + 10s - Clock.now())
    expect receive("2E") == ["NOTICE elm 2E cold planned none"]
    expect send("ann", "START elm tap") == ["ERR no-booking tap"]
  })
}

test "a new plan warns the supplies that it adds, and not those that it removes" {
  with_tenants(() => {
    expect_told("ann", "BOOK elm tap top-floor from=T09 until=T12", ["2E cold planned T09/T12"])
    expect load("office", "elm", elm_plan().replace("VALVE top-floor", "PIPE"))
      == ["ERR valve-held top-floor"]

    plan = elm_plan().replace("APARTMENT 2E top hot-east", "APARTMENT 3E top")
    expect_told("office", "LOAD elm\n{plan}END", [
      "3E cold on",
      "3E cold planned T09/T12",
      "2E cold removed",
      "2E hot removed",
    ])
    expect_told("office", "LOAD elm\n{plan}PIPE west top\nEND", ["3E cold planned none"])
  })
}
