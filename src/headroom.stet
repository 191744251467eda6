// Says whether saved data has reached the memory that's kept for repairs.
import server/config

const memory_for_repairs = 32 << 20  // enough for a change to the largest building

// The memory in use wavers by a few hundred KB, which mustn't let one plan in just after another
// was refused.
const slack = 1 << 20

pub shared port Headroom = Gauge { needed, record }

pub data Gauge { was_short: Bool = false }

fn Gauge.needed(self) -> Int {
  memory_for_repairs + (if @was_short { slack } else { 0 })
}

fn Gauge.record(edit self, is_short: Bool) { @was_short = is_short }

pub fn is_short() -> Bool {
  short = not config.has_memory_for_growth(Headroom.needed())
  Headroom.record(short)
  short
}
