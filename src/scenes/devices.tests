// Subscribing, and what a device then hears.
import tasks
import server/scenarios
import ../samples { elm_plan }
import ./helpers { load, receive, send, sign_in, subscribe, with_elm, with_server }

with scenarios

// ## Subscribing

test "a device is told how things stand, and then only about its own water" {
  with_elm(() => {
    expect load("office", "oak", elm_plan()).first() == "OK 7"
    expect send("lodge", "SUBSCRIBE elm lodge") == ["OK 1", "NOTICE elm lodge cold on"]
    subscribe("1E")
    _ = send("bo", "CLOSE oak mains stopcock")
    _ = send("ann", "CLOSE elm leak west-foot tie")
    expect receive("1E") == ["NOTICE elm 1E hot off unknown"]
    expect send("1W", "SUBSCRIBE elm 1W")
      == ["OK 2", "NOTICE elm 1W cold off unknown", "NOTICE elm 1W hot off unknown"]

    _ = send("ann", "OPEN elm leak tie")
    expect receive("1W") == ["NOTICE elm 1W cold back", "NOTICE elm 1W hot back"]
    expect receive("1E") == ["NOTICE elm 1E hot back"]
    expect receive("lodge") == []
  })
}

test "a device that subscribes twice hears each notice once, and a repair outlasts its valves" {
  with_elm(() => {
    for _ in 0..2 {
      expect send("2E", "SUBSCRIBE elm 2E")
        == ["OK 2", "NOTICE elm 2E cold on", "NOTICE elm 2E hot on"]
    }

    _ = send("ann", "CLOSE elm leak top-floor")
    expect receive("2E") == ["NOTICE elm 2E cold off unknown"]
    _ = send("ann", "OPEN elm leak top-floor")
    expect receive("2E") == ["NOTICE elm 2E cold back"]
    expect send("ann", "REPAIRS elm") == ["OK 1", "REPAIR leak ann unknown"]
  })
}

test "a subscription outlasts its apartment's absence from the plan" {
  with_elm(() => {
    subscribe("lodge")
    _ = load("office", "elm", elm_plan().replace("APARTMENT lodge cellar", ""))
    expect receive("lodge") == ["NOTICE elm lodge cold removed"]
    expect send("other", "SUBSCRIBE elm lodge") == ["ERR no-apartment lodge"]
    _ = load("office", "elm", elm_plan())
    expect receive("lodge") == ["NOTICE elm lodge cold on"]
  })
}

test "a subscription outlasts any other request on its connection" {
  with_elm(() => {
    subscribe("lodge")
    sign_in("lodge", "ann")
    for request in ["PING", "SUBSCRIBE elm 3", "REPAIRS elm", "FINISH elm leak", "CLOSE elm"] {
      expect send("lodge", request).size == 1
    }

    expect send("lodge", "CLOSE elm leak stopcock").last() == "NOTICE elm lodge cold off unknown"
  })
}

test "one connection can listen to 64 apartments" {
  with_server(() => {
    _ = load("office", "elm", elm_plan() + List.filled_by(65, i => "APARTMENT {i} top").join("\n"))
    replies = send("lobby", List.filled_by(65, i => "SUBSCRIBE elm {i}").join("\n"))
    expect replies.count(line => line == "OK 1") == 64
      and replies.last() == "ERR too-many subscriptions"
    _ = send("ann", "CLOSE elm leak top-floor")
    expect receive("lobby") == List.filled_by(64, i => "NOTICE elm {i} cold off unknown")
  })
}

// ## Races and slow readers

test "when two repairs that cut an apartment off finish at once, it hears of one return" {
  with_elm(() => {
    subscribe("lodge")
    for who in ["ann", "bo"] { _ = send(who, "CLOSE elm {who}-job stopcock") }
    expect receive("lodge") == ["NOTICE elm lodge cold off unknown"]

    replies =
      simulate(only: [], () => tasks.map(["ann", "bo"], who => send(who, "FINISH elm {who}-job")))
    expect replies.map(lines => lines[0]).sorted() == ["OK 1", "OK 7"]
    expect receive("lodge") == ["NOTICE elm lodge cold back"]
  })
}

test "a device that subscribes during a change hears of it once" {
  with_elm(() => {
    (_, first) = simulate(
      only: [],
      () => tasks.all(
        () => send("ann", "CLOSE elm leak stopcock"),
        () => send("lodge", "SUBSCRIBE elm lodge"),
      ),
    )
    heard = first + receive("lodge")
    expect heard == ["OK 1", "NOTICE elm lodge cold off unknown"]
      or heard == ["OK 1", "NOTICE elm lodge cold on", "NOTICE elm lodge cold off unknown"]
  })
}

test "a device that stops reading delays nobody, and later catches up with what's true" {
  with_server(() => {
    apartments = List.filled_by(64, i => "{i}".pad_start(64, 'a'))
    _ = load(
      "office",
      "elm",
      elm_plan() + apartments.map(name => "APARTMENT {name} top").join("\n"),
    )
    _ = send("stalled", apartments.map(name => "SUBSCRIBE elm {name}").join("\n"))
    subscribe("2E")
    for _ in 0..20 {
      for (request, news) in [("CLOSE", "off unknown"), ("OPEN", "back")] {
        expect send("ann", "{request} elm leak top-floor")[0] == "OK 65"
        expect receive("2E") == ["NOTICE elm 2E cold {news}"]
      }
    }

    heard = receive("stalled")
    expect heard.size < 40 * 64
    expect heard.last_items(64) == apartments.map(name => "NOTICE elm {name} cold back")
  })
}
