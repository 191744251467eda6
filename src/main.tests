// Starts and stops the real main on a simulated network, disk and clock, and compares it with the
// model. The other tests of the whole broker are in scenes/, by subject.
import server/scenarios { checkpoint, move_clock, power_loss, send_sigterm, start, wait }
import ./model { Device, Model, Step, as_modeled, likely_steps, opening_steps }
import ./samples { elm_plan }
import ./scenes/helpers { load, receive, restart, send, with_server }

with scenarios

const settings: [Str] = [
  "--listen",
  "127.0.0.1:8090",
  "STAFF_TOKENS=office:token-for-testing-office",
  "PLUMBER_TOKENS=ann:token-for-testing-ann,bo:token-for-testing-bo",
]

// Only this file can name main, so the tests in scenes/ run it through this.
pub fn run_broker(scenario: fn()) { scenarios.run(main, settings: settings, () => scenario()) }

// ## Starting and stopping

test "the broker doesn't start with tokens that are unclear" {
  scenarios.run(main, autostart: false, settings: settings, () => {
    since = checkpoint()
    start([
      each(
        "PLUMBER_TOKENS=ann:token-for-testing-office",
        "PLUMBER_TOKENS=a b:token-for-testing-ann",
      ),
    ])
    expect since.exit_codes() == [2]
  })
}

test "a shutdown doesn't wait for an idle client" {
  with_server(() => {
    expect load("office", "elm", elm_plan()).first() == "OK 7"
    since = checkpoint()
    send_sigterm()
    expect since.exit_codes() == [0]
    expect receive("office") == ["BYE stopping"]
  })
}

// ## The model

// Each device's connection is named after it. At an interlude the power fails.
fn take_step(edit expected: Model, step: Step) {
  match step {
    :ask(who, site, ask) => {
      request = expected.request(site, ask)
      preview = send(who.name, "PREVIEW {request}")
      expect send(who.name, request) == preview
      expect as_modeled(preview) == expected.answer(who, site, ask)
    }
    :subscribe(device, site, n) => {
      expect as_modeled(send(device.name, "SUBSCRIBE {site.name} {n}"))
        == expected.subscribe(device, site, n)
    }
    :wait_an_hour => {
      expected.wait_an_hour()
      move_clock(1h)
      wait(11s)
    }
    :interlude => {
      power_loss()
      restart(["prompt", "slow"])
      for (device, site, n) in expected.drop_subscriptions() {
        take_step(edit expected, :subscribe(device, site, n))
      }
    }
  }

  for device in Device.all {
    expect receive(device.name).sorted() == expected.take_news(device)
  }
}

test "every line that's sent agrees with the model, through power failures" (seed: u64) {
  set_time_limit(120s)
  with_server(() => {
    var expected = Model()
    for step in opening_steps() + likely_steps(seed, 70) { take_step(edit expected, step) }
  })
}
