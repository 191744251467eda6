// Repairs and bookings whose name is also a valve's.
import server/scenarios
import ../samples { elm_plan }
import ./helpers { book, expect_told, in_full, send, t, with_elm, with_tap_booked, with_tenants }

with scenarios

test "a valve isn't taken for a name that was forgotten" {
  with_tenants(() => {
    for mode in ["PREVIEW ", ""] {
      expect send("ann", "{mode}CLOSE elm tie east-foot") == ["ERR duplicate tie"]
      expect send("ann", in_full("{mode}BOOK elm west-foot east-foot from=T09 until=T12"))
        == ["ERR duplicate west-foot"]
    }

    expect send("ann", "REPAIRS elm\nBOOKINGS elm") == ["OK 0", "OK 0"]
    expect_told("ann", "CLOSE elm tie tie east-foot", [
      "1E cold off unknown",
      "2E cold off unknown",
    ])
    expect_told("ann", "CLOSE elm tie hot-link", ["1E hot off unknown", "2E hot off unknown"])
  })
}

test "a CLOSE that starts a booking may leave out the valve that it's named after" {
  with_elm(() => {
    expect book("ann", "tie tie", 9, 12) == ["OK 0"]
    expect send("ann", "CLOSE elm tie east-foot") == ["OK 0"]
    expect send("ann", "BOOKINGS elm") == ["OK 0"]
    expect send("ann", "REPAIRS elm") == ["OK 1", "REPAIR tie ann {t(12)} east-foot"]
  })
}

test "a repair goes on when a new plan gives its name to a valve" {
  with_tenants(() => {
    expect_told("ann", "CLOSE elm leak east-foot", [])
    expect_told("office", "LOAD elm\n{elm_plan()}VALVE leak cellar west\nEND", [])
    expect_told("ann", "CLOSE elm leak tie", ["1E cold off unknown", "2E cold off unknown"])
    expect_told("ann", "FINISH elm leak", ["1E cold back", "2E cold back"])
  })
}

test "a booking can be replaced and started when a new plan gives its name to a valve" {
  with_tap_booked(() => {
    expect_told("office", "LOAD elm\n{elm_plan()}VALVE tap cellar west\nEND", [])
    expect_told("ann", "BOOK elm tap top-floor from=T10 until=T12", ["2E cold planned T10/T12"])
    request = each("START elm tap", "CLOSE elm tap top-floor")
    expect_told("ann", request, ["2E cold off T12", "2E cold planned none"])
  })
}
