// Buildings for the tests.
import ./network { Network }
import ./plan { CheckedPlan, Plan }

const elm_bytes: [u8] = embed "../demo/elm.plan"

pub fn elm_plan() -> Text { elm_bytes.utf8_lossy() }

pub fn network_of(text: Str) -> Network { plan_of(text).network }

pub fn plan_of(text: Str) -> CheckedPlan {
  var plan = Plan()
  for line in text.lines() { plan.add_line(line) }
  plan.finish()
}
