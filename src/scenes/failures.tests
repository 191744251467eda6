// What can be relied on when the disk, the network or the power fails.
import tasks
import server/scenarios { close, move_clock, power_loss, send_sigterm, set_disk_fault, start, wait }
import ./helpers { at, book, receive, send, sign_in, subscribe, t, with_elm }

with scenarios

// ## Repairs

test "whatever fails, a confirmed shutoff is kept, and the tenants and plumbers agree on it" {
  with_elm(() => {
    reply = simulate(() => send("ann", "CLOSE elm leak top-floor"))

    sign_in("later", "ann")
    is_kept = send("later", "REPAIRS elm") != ["OK 0"]
    expect is_kept or not reply.has("OK 1")
    expect not (is_kept and reply.has("ERR not-saved"))
    expect send("2E", "SUBSCRIBE elm 2E")[1]
      .starts_with(if is_kept { "NOTICE elm 2E cold off unknown" } else { "NOTICE elm 2E cold on" })
  })
}

test "whatever fails, a plumber who is told that a repair is over can rely on it" {
  with_elm(() => {
    _ = send("ann", "CLOSE elm leak top-floor")
    replies = simulate(() => tasks.map(["ann", "office"], who => send(who, "FINISH elm leak")))

    sign_in("later", "ann")
    if replies.any(reply => reply.has("OK 1") or reply.has("ERR no-repair leak")) {
      expect send("later", "REPAIRS elm") == ["OK 0"]
    }
  })
}

test "nobody is told of a change that couldn't be saved" {
  with_elm(() => {
    subscribe("2E")
    set_disk_fault(:full)
    expect send("ann", "CLOSE elm leak top-floor") == ["ERR not-saved"]
    expect receive("2E") == []

    set_disk_fault(:ok)
    expect send("ann", "CLOSE elm leak top-floor").first() == "OK 1"
    expect receive("2E") == ["NOTICE elm 2E cold off unknown"]
  })
}

test "a change that's sent again isn't answered until the first has been saved" {
  with_elm(() => {
    _ = send("ann", "CLOSE elm leak top-floor")
    set_disk_fault(:slow(20s))
    expect send("ann", "FINISH elm leak") == []
    close("ann")

    sign_in("again", "ann")
    expect send("again", "REPAIRS elm") == ["OK 1", "REPAIR leak ann unknown top-floor"]
    expect send("again", "FINISH elm leak") == []
    wait(1m)
    expect receive("again") == ["ERR no-repair leak"]
    expect send("again", "REPAIRS elm") == ["OK 0"]
  })
}

test "a change that's still waiting its turn at a shutdown is never confirmed and then lost" {
  with_elm(() => {
    set_disk_fault(:slow(each(3s, 20s)))
    for who in ["ann", "bo"] { expect send(who, "CLOSE elm {who}-job tie") == [] }
    expect send("office", "PREVIEW CLOSE elm leak tie") == ["OK 0"]
    send_sigterm()
    wait(1m)
    reply = receive("bo")

    set_disk_fault(:ok)
    start([])
    sign_in("later", "bo")
    is_kept = send("later", "REPAIRS elm").has("REPAIR bo-job bo unknown tie")
    expect is_kept or not reply.has("OK 0")
    expect not (is_kept and reply.has("ERR not-saved"))
  })
}

test "an overrun is noticed after a power failure, and after a full disk" {
  with_elm(() => {
    _ = send("ann", "CLOSE elm leak top-floor until={at("09:05")}")
    power_loss()
    start([])
    expect send("2E", "SUBSCRIBE elm 2E")[1] == "NOTICE elm 2E cold off {at("09:05")}"

    set_disk_fault(:full)
    wait(6m)
    set_disk_fault(:ok)
    wait(20s)
    expect receive("2E") == ["NOTICE elm 2E cold still-off unknown"]
  })
}

// ## Bookings

test "whatever fails, a booking that's being started is either a booking or a repair" {
  with_elm(() => {
    expect book("ann", "leak tie", 9, 12) == ["OK 0"]
    request = each("START elm leak", "CLOSE elm leak tie")
    reply = simulate(() => send("ann", request))

    sign_in("later", "ann")
    lists = send("later", "BOOKINGS elm\nREPAIRS elm")
    if lists != ["OK 0", "OK 1", "REPAIR leak ann {t(12)} tie"] {
      expect lists == ["OK 1", "BOOKING leak ann {t(9)} {t(12)} tie", "OK 0"] and reply != ["OK 0"]
    }
  })
}

test "a booking that runs out while the broker is down is dropped" {
  with_elm(() => {
    _ = send("ann", "BOOK elm tap top-floor from={at("09:10")} until={at("09:20")}")
    _ = send("ann", "BOOK elm late tie from={at("09:10")} until={at("12:00")}")
    power_loss()
    move_clock(1h)
    start([])
    wait(10s)
    sign_in("later", "ann")
    expect send("later", "BOOKINGS elm")
      == ["OK 1", "BOOKING late ann {at("09:10")} {at("12:00")} tie"]
    expect send("2E", "SUBSCRIBE elm 2E")
      == ["OK 2", "NOTICE elm 2E cold on", "NOTICE elm 2E hot on"]
  })
}
