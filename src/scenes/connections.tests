// Lines, signing in, and what a client that hasn't signed in can do.
import server/scenarios { close, kill, start, wait, write_bytes }
import ../samples { elm_plan }
import ./helpers { at, book, exchange, receive, send, sign_in, subscribe, t, with_elm, with_server }

with scenarios

// ## Lines

test "lines may end in CR LF" {
  with_elm(() => {
    expect exchange("office", "LOAD oak\n{elm_plan()}END\n".replace("\n", "\r\n")).first() == "OK 7"
    expect exchange("office", "CLOSE oak leak top-floor\r\n")
      == ["OK 1", "TELL 2E cold off unknown"]
    reply = write_bytes("office", "\r\n", 1s)
    expect reply.bytes() == "ERR unknown-command\n" and reply.is_closed()
  })
}

test "a line that isn't a command closes the connection" {
  with_server(() => {
    reply = write_bytes("stranger", "HELLO\nLOAD elm\nEND\n", 1s)
    expect reply.bytes() == "ERR unknown-command\n" and reply.is_closed()
    expect send("rambler", "x".repeat(5_000)) == ["BYE too-long"]
  })
}

test "a plan or a request that's cut short changes nothing" {
  with_elm(() => {
    subscribe("2E")
    expect send("office", "LOAD elm\nCOLD a\nMAIN a\nAPARTMENT 1 a") == []
    expect exchange("ann", "CLOSE elm leak top-floor") == []
    for connection in ["office", "ann"] { close(connection) }
    expect receive("2E") == []
  })
}

test "only a subscriber may stay silent, and not in the middle of a line" {
  with_elm(() => {
    for apartment in ["lodge", "1W"] { subscribe(apartment) }
    expect exchange("1W", "PI") == []
    wait(24h)
    expect receive("ann") == ["BYE idle"] and receive("1W") == ["BYE idle"]
    expect send("lodge", "PING") == ["OK 0"]
  })
}

// ## Signing in

test "a wrong token closes the connection" {
  with_server(() => {
    reply = write_bytes("stranger", "AUTH guess\nAUTH token-for-testing-ann\n", 1s)
    expect reply.bytes() == "ERR bad-token\n" and reply.is_closed()
  })
}

test "a connection acts for whoever signed in on it last" {
  with_elm(() => {
    sign_in("van", "ann")
    expect send("van", "CLOSE elm leak top-floor") == ["OK 1", "TELL 2E cold off unknown"]
    sign_in("van", "bo")
    expect send("van", "FINISH elm leak") == ["ERR not-yours ann"]
    sign_in("van", "office")
    expect send("van", "FINISH elm leak") == ["OK 1", "TELL 2E cold back"]
    sign_in("van", "ann")
    expect send("van", "LOAD elm") == ["ERR denied"]
  })
}

test "a name that has both kinds of token is one person" {
  with_elm(() => {
    kill()
    start(["STAFF_TOKENS=ann:token-for-testing-ann-as-staff"])
    sign_in("van", "ann")
    sign_in("desk", "ann-as-staff")
    expect book("van", "tap top-floor", 9, 12) == ["OK 1", "TELL 2E cold planned {t(9)}/{t(12)}"]
    expect send("desk", "START elm tap")
      == ["OK 2", "TELL 2E cold off {t(12)}", "TELL 2E cold planned none"]
    expect send("desk", "REPAIRS elm") == ["OK 1", "REPAIR tap ann {t(12)} top-floor"]
  })
}

// ## Who may do what

test "only staff may load a network" {
  with_server(() => {
    reply =
      write_bytes(each("ann", "stranger"), "{each("", "PREVIEW ")}LOAD elm\n{elm_plan()}END\n", 1s)
    expect reply.bytes() == "ERR denied\n" and reply.is_closed()
  })
}

test "a client that hasn't signed in can't see or change a repair or a booking" {
  with_elm(() => {
    expect send("ann", "CLOSE elm leak tie") == ["OK 0"]
    for request in [
      "CLOSE elm x tie",
      "OPEN elm leak tie",
      "FINISH elm leak",
      "REPAIRS elm",
      "PREVIEW CLOSE elm x tie",
      "BOOK elm x tie from={t(9)} until={t(12)}",
      "START elm x",
      "CANCEL elm x",
      "BOOKINGS elm",
    ] {
      expect send(request, request) == ["ERR denied"]
    }

    expect send("ann", "REPAIRS elm") == ["OK 1", "REPAIR leak ann unknown tie"]
  })
}

test "a stranger can't tell that there's a repair unless it changes someone's water" {
  with_elm(() => {
    requests = [
      "PING",
      "SUBSCRIBE elm 1E",
      "SUBSCRIBE elm leak",
      "SUBSCRIBE oak 1E",
      "REPAIRS elm",
      "AUTH ann",
      "CLOSE elm leak tie",
      "FINISH elm leak",
      "PREVIEW OPEN elm leak tie",
    ]
    without = requests.map(request => send("before {request}", request))
    expect send("ann", "CLOSE elm leak tie until={at("12:00")}") == ["OK 0"]
    expect requests.map(request => send("after {request}", request)) == without
    expect receive("before SUBSCRIBE elm 1E") == []
  })
}
