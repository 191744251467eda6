// Workers, times and buildings for the tests.
import ./building { Building }
import ./network { Network }
import ./plan { CheckedPlan, Plan }
import ./roster { Worker }

pub const ann = Worker { name: "ann", role: :plumber }
pub const bo = Worker { name: "bo", role: :plumber }
pub const office = Worker { name: "office", role: :staff }

pub fn hour(n: Int) -> Moment { Moment.epoch() + 1h * n }

const elm_bytes: [u8] = embed "../demo/elm.plan"

pub fn elm_plan() -> Text { elm_bytes.utf8_lossy() }

pub fn elm_court() -> Building { Building(network_of(elm_plan())) }

pub fn network_of(text: Str) -> Network { plan_of(text).network }

pub fn plan_of(text: Str) -> CheckedPlan {
  var plan = Plan()
  for line in text.lines() { plan.add_line(line) }
  plan.finish()
}
