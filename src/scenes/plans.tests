// Loading a plan over a connection. plan.tests has what makes a plan wrong.
import server/scenarios
import ../samples { elm_plan }
import ./helpers { load, send, with_elm, with_server }

with scenarios

test "a wrong plan gets one reply, which names its first wrong line" {
  with_server(() => {
    expect load("office", "elm", "COLD a\n\nMAIN b\nMAIN c") == ["ERR no-point b line 3"]
    expect load("office", "elm", elm_plan()).first() == "OK 7"
  })
}

test "a building's name can't be two words" {
  with_server(() => {
    expect load("office", "Elm Court", elm_plan()) == ["ERR bad-name"]
  })
}

test "whatever is wrong with a load, it gets one reply, and none of its lines is run" {
  with_elm(() => {
    for first in ["LOAD", "PREVIEW LOAD"] {
      for name in ["", "oak", "a/b", "oak elm", "oak # the new one", "x".repeat(65)] {
        reply = send("office", "{first} {name}\nCLOSE elm leak tie\nEND\nREPAIRS elm")
        expect reply is [refusal, "OK 0"] and refusal.starts_with("ERR ")
      }
    }
  })
}

test "an END with a comment doesn't end a plan" {
  with_elm(() => {
    plan = "COLD a\nMAIN a\nAPARTMENT 1 a\nEND # done\nCLOSE elm leak top-floor"
    expect load("office", "oak", plan) == ["ERR syntax line 4"]
    expect send("office", "REPAIRS elm\nREPAIRS oak") == ["OK 0", "ERR no-building oak"]
  })
}

test "a new plan tells just those whose supply it changes" {
  with_elm(() => {
    expect send("ann", "CLOSE elm leak top-floor") == ["OK 1", "TELL 2E cold off unknown"]
    plan = elm_plan().replace("APARTMENT lodge cellar", "APARTMENT 2W top")
    expect load("office", "elm", plan)
      == ["OK 2", "TELL 2W cold off unknown", "TELL lodge cold removed"]
    expect load("office", "elm", plan + "PIPE top west")
      == ["OK 2", "TELL 2W cold back", "TELL 2E cold back"]
  })
}
