// What the scenes share. Each runs the real main on a simulated network, disk and clock.
import server/scenarios { close, start, write_bytes }
import ../main { run_broker }
import ../samples { elm_plan }

// Each has a connection that's named after it. The office is staff, and Ann and Bo are plumbers.
const workers: [Str] = ["office", "ann", "bo"]
pub const tenants: [Str] = ["lodge", "1W", "1E", "2E"]

// ## How a scene begins

// The workers have signed in.
pub fn with_server(scenario: fn()) {
  run_broker(() => {
    for name in workers { sign_in(name, name) }
    scenario()
  })
}

// Elm Court has been loaded too.
pub fn with_elm(scenario: fn()) {
  with_server(() => {
    expect load("office", "elm", elm_plan()).first() == "OK 7"
    scenario()
  })
}

// Its tenants have subscribed too.
pub fn with_tenants(scenario: fn()) {
  with_elm(() => {
    for apartment in tenants { subscribe(apartment) }
    scenario()
  })
}

// Ann has booked "tap", which cuts off 2E's cold water.
pub fn with_tap_booked(scenario: fn()) {
  with_tenants(() => {
    expect_told("ann", "BOOK elm tap top-floor from=T09 until=T12", ["2E cold planned T09/T12"])
    scenario()
  })
}

// Starts the broker after a crash. The workers sign in again, but these devices have yet to
// subscribe.
pub fn restart(devices: [Str]) {
  start([])
  for name in workers + devices { close(name) }
  for name in workers { sign_in(name, name) }
}

// ## Requests

// Sends a request on the named connection, which stays open, and returns the lines that arrive.
pub fn send(connection: Str, request: Str) -> List<Text> { exchange(connection, "{request}\n") }

pub fn receive(connection: Str) -> List<Text> { exchange(connection, "") }

pub fn exchange(connection: Str, text: Str) -> List<Text> {
  write_bytes(connection, text, 1s).bytes().utf8_lossy().lines().map(line => copy line)
}

pub fn sign_in(connection: Str, name: Str) {
  expect send(connection, "AUTH token-for-testing-{name}") == ["OK 0"]
}

pub fn load(connection: Str, building: Str, plan: Str) -> List<Text> {
  send(connection, "LOAD {building}\n{plan}\nEND")
}

// Subscribes on a connection that's named after the apartment.
pub fn subscribe(apartment: Str) {
  expect send(apartment, "SUBSCRIBE elm {apartment}")[0].starts_with("OK")
}

// `job` is the booking's name and its valves.
pub fn book(who: Str, job: Str, from: Int, until: Int) -> List<Text> {
  send(who, "BOOK elm {job} from={t(from)} until={t(until)}")
}

// Previews the request and then sends it. Both replies have just these lines after "TELL". Devices
// hear nothing of the preview, and then the same lines.
pub fn expect_told(who: Str, request: Str, told: [Str]) {
  lines = told.map(in_full)
  reply = ["OK {lines.size}"] + lines.map(line => "TELL {line}")
  expect send(who, "PREVIEW {in_full(request)}") == reply
  expect tenants.flat_map(apartment => receive(apartment)) == []

  expect send(who, in_full(request)) == reply
  for apartment in tenants {
    expect receive(apartment)
      == lines.filter(line => line.starts_with("{apartment} ")).map(line => "NOTICE elm {line}")
  }
}

// ## Times

// A scene begins just after 09:00 on this day.
pub fn at(time: Str) -> Text { "2027-03-01T{time}:00Z" }

// That hour, on a day that's years after a scene begins.
pub fn t(hour: Int) -> Text { "2040-05-01T{hour.zero_pad(2)}:00:00Z" }

// Words such as "cold planned T09/T12", with each hour written out.
pub fn in_full(words: Str) -> Text {
  var text = copy words
  for hour in 0..24 { text = text.replace("T{hour.zero_pad(2)}", "<{hour}>") }
  for hour in 0..24 { text = text.replace("<{hour}>", t(hour)) }
  text
}
