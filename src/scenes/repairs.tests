// Publishing and previewing repairs, and the times that they give.
import tasks
import server/scenarios { wait }
import ../samples { elm_plan }
import ./helpers { at, load, receive, send, subscribe, with_elm }

with scenarios

// ## Replies

test "a change's reply says who is told" {
  with_elm(() => {
    expect send("ann", "CLOSE elm leak east-foot") == ["OK 0"]
    expect send("bo", "CLOSE elm rust tie")
      == ["OK 2", "TELL 1E cold off unknown", "TELL 2E cold off unknown"]
    expect send("bo", "CLOSE elm tap top-floor") == ["OK 0"]
    expect send("ann", "FINISH elm leak") == ["OK 1", "TELL 1E cold back"]
    expect send("bo", "OPEN elm tap top-floor") == ["OK 1", "TELL 2E cold back"]
  })
}

test "a plumber who finishes is told which valves to leave shut" {
  with_elm(() => {
    expect send("ann", "CLOSE elm leak tie") == ["OK 0"]
    expect send("bo", "CLOSE elm rust tie") == ["OK 0"]
    expect send("bo", "FINISH elm leak") == ["ERR not-yours ann"]
    expect send("bo", "REPAIRS elm")
      == ["OK 2", "REPAIR leak ann unknown tie", "REPAIR rust bo unknown tie"]
    expect send("ann", "FINISH elm leak") == ["OK 1", "KEEP-SHUT tie rust bo"]
  })
}

test "a preview lists the audience, and nobody hears of it" {
  with_elm(() => {
    subscribe("2E")
    expect send("ann", "PREVIEW CLOSE elm leak top-floor") == ["OK 1", "TELL 2E cold off unknown"]
    expect send("office", "PREVIEW LOAD elm\n{elm_plan()}APARTMENT 3 top\nEND")
      == ["OK 1", "TELL 3 cold on"]
    expect receive("2E") == [] and send("ann", "REPAIRS elm") == ["OK 0"]
    expect send("3", "SUBSCRIBE elm 3") == ["ERR no-apartment 3"]

    expect send("ann", "CLOSE elm leak top-floor") == ["OK 1", "TELL 2E cold off unknown"]
    expect send("ann", "PREVIEW FINISH elm leak") == ["OK 1", "TELL 2E cold back"]
    expect send("bo", "PREVIEW FINISH elm leak") == ["ERR not-yours ann"]
    expect receive("2E") == ["NOTICE elm 2E cold off unknown"]
  })
}

// ## Refusals

test "a request for something that isn't there is told what's missing" {
  with_elm(() => {
    _ = send("ann", "CLOSE elm leak tie")
    for (request, reply) in [
      ("CLOSE oak leak tie", "ERR no-building oak"),
      ("REPAIRS oak", "ERR no-building oak"),
      ("SUBSCRIBE oak 1W", "ERR no-apartment 1W"),
      ("EXPECT elm rust unknown", "ERR no-repair rust"),
      ("CLOSE elm leak tap", "ERR no-valve tap"),
      ("OPEN elm leak stopcock", "ERR not-held stopcock"),
    ] {
      expect send("ann", request) == [reply]
    }

    expect load("office", "elm", "") == ["ERR no-apartments"]
    expect load("office", "elm", elm_plan().replace("VALVE tie", "PIPE")) == ["ERR valve-held tie"]
  })
}

test "a request that's wrong in several ways gets the refusal that comes first" {
  with_elm(() => {
    (past_nine, past_noon) = ("2020-05-01T09:00:00Z", "2020-05-01T12:00:00Z")
    expect send("ann", "CLOSE elm tie nope") == ["ERR duplicate tie"]
    expect send("ann", "CLOSE elm tie east-foot until={past_nine}") == ["ERR past-time"]
    expect send("ann", "BOOK elm tie east-foot from={past_noon} until={past_nine}")
      == ["ERR bad-time"]

    expect send("ann", "CLOSE oak leak tie until={past_nine}") == ["ERR past-time"]
    expect send("ann", "EXPECT oak leak {past_nine}") == ["ERR past-time"]
    expect send("ann", "BOOK oak leak tie from={past_nine} until={past_noon}")
      == ["ERR no-building oak"]

    for n in 0..100 { expect send("ann", "CLOSE elm r{n} tie") == ["OK 0"] }
    expect send("ann", "CLOSE elm tie east-foot") == ["ERR too-many repairs"]
  })
}

test "when two plumbers pick one name at once, only one gets it" {
  with_elm(() => {
    replies =
      simulate(only: [], () => tasks.map(["ann", "bo"], who => send(who, "CLOSE elm leak tie")))
    expect replies == [["OK 0"], ["ERR not-yours ann"]]
      or replies == [["ERR not-yours bo"], ["OK 0"]]
  })
}

// ## Times and overruns

test "tenants hear when water should be back, and when that changes" {
  with_elm(() => {
    subscribe("2E")
    _ = send("ann", "CLOSE elm leak top-floor until=2027-03-01T13:00:00+01:00")
    expect receive("2E") == ["NOTICE elm 2E cold off {at("12:00")}"]
    expect send("bo", "CLOSE elm rust top-floor until={at("11:00")}") == ["OK 0"]
    expect send("bo", "EXPECT elm rust {at("15:00")}")
      == ["OK 1", "TELL 2E cold still-off {at("15:00")}"]
    expect send("bo", "EXPECT elm rust {at("08:00")}") == ["ERR past-time"]
    _ = send("bo", "FINISH elm rust")
    expect receive("2E")
      == ["15:00", "12:00"].map(time => "NOTICE elm 2E cold still-off {at(time)}")
    expect send("bo", "REPAIRS elm") == ["OK 1", "REPAIR leak ann {at("12:00")} top-floor"]

    _ = send("ann", "EXPECT elm leak 9999-12-31T23:59:59Z")
    expect receive("2E") == ["NOTICE elm 2E cold still-off 9999-12-31T23:59:59Z"]
  })
}

test "a repair that overruns loses its time, and announces no return" {
  with_elm(() => {
    for apartment in ["1E", "2E", "1W"] { subscribe(apartment) }
    _ = send("ann", "CLOSE elm leak east-foot until={at("09:05")}")
    _ = send("bo", "CLOSE elm rust tie until={at("12:00")}")
    _ = send("bo", "CLOSE elm tap top-floor until={at("09:04")}")
    for apartment in ["1E", "2E"] {
      expect receive(apartment) == ["NOTICE elm {apartment} cold off {at("09:05")}"]
    }

    wait(6m)
    expect receive("1E") == ["NOTICE elm 1E cold still-off {at("12:00")}"]
    expect receive("2E") == ["NOTICE elm 2E cold still-off unknown"]
    expect receive("1W") == []
  })
}

test "overruns in two buildings at once are both noticed" {
  with_elm(() => {
    _ = load("office", "oak", elm_plan())
    for building in ["elm", "oak"] {
      _ = send("ann", "CLOSE {building} leak top-floor until={at("09:05")}")
      _ = send("lobby", "SUBSCRIBE {building} 2E")
    }

    wait(6m)
    expect receive("lobby")
      == ["NOTICE elm 2E cold still-off unknown", "NOTICE oak 2E cold still-off unknown"]
  })
}
