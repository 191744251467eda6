// What tenants are told when their supply changes.
import ./network { Tap }

// `until` is when the water should be back, or none if nobody knows.
pub type Supply = on | off(until: Moment?)
pub type Supplies = Map<Tap, Supply>

// An unbroken stretch without water, from `start` up to `end`.
pub data Spell { start: Moment, end: Moment }

// The spells that each tap is warned of. A tap that has none is left out.
pub type Warnings = Map<Tap, List<Spell>>

// All that tenants are told of some taps.
pub data Outlook { supplies: Supplies = Supplies(), warnings: Warnings = Warnings() }

pub fn Outlook.warnings_of(self, tap: Tap) -> [Spell] { @warnings.get(tap) else [] }

pub type News =
  | on  // The tap is new to the listener, and has water.
  | off(until: Moment?)
  | still_off(until: Moment?)  // The time has changed.
  | back
  | removed  // The tap is no longer in the building's plan.

pub data Notice { tap: Tap, news: News }

fn news_of(before: Supply?, after: Supply) -> News? {
  if before == after { return none }
  match after {
    :on => if before is none { :on } else { :back }
    :off(until) => if before is some(:off(_)) { :still_off(until) } else { :off(until) }
  }
}

// A supply is none if the tap isn't there.
pub spec fn is_true(news: News, before: Supply?, after: Supply?) -> Bool {
  match news {
    :on => before is none and after is some(:on)
    :off(until) => before is not some(:off(_)) and after == some(:off(until))
    :still_off(until) =>
      before is some(:off(earlier)) and earlier != until and after == some(:off(until))
    :back => before is some(:off(_)) and after is some(:on)
    :removed => before is not none and after is none
  }
}

pub spec fn mentions(notices: [Notice], tap: Tap) -> Bool {
  any notice in notices { notice.tap == tap }
}

pub spec fn says_off(notices: [Notice], tap: Tap) -> Bool {
  any notice in notices { notice.tap == tap and notice.news is :off(_) }
}

// Each notice is true. A tap has one if its own supply has changed, and not otherwise.
pub spec fn tells_changes(notices: [Notice], before: Supplies, after: Supplies) -> Bool {
  are_true(notices, before, after) and has_no_repeats(notices) and every tap: Tap {
    mentions(notices, tap) == (before.get(tap) != after.get(tap))
  }
}

spec fn are_true(notices: [Notice], before: Supplies, after: Supplies) -> Bool {
  every notice in notices {
    is_true(notice.news, before.get(notice.tap), after.get(notice.tap))
  }
}

spec fn has_no_repeats(notices: [Notice]) -> Bool {
  every later in 0..notices.size {
    every earlier in 0..later { notices[earlier].tap != notices[later].tap }
  }
}

// What to tell someone who knows of the supplies `before`, so that they know of those `after`.
pub fn between(before: Supplies, after: Supplies) -> List<Notice> {
  claim tells_changes(result, before, after)

  var found = List<Notice>()
  for tap, supply in after {
    invariant are_true(found, before, after) and has_no_repeats(found)
    invariant every notice in found { after.has(notice.tap) and not _rest.has(notice.tap) }
    invariant every done: Tap {
      if after.has(done) and not _rest.has(done) and before.get(done) != after.get(done) {
        mentions(found, done)
      }
    }

    if news_of(before.get(tap), supply) is some(news) { found.push(Notice { tap, news }) }
  }

  for tap, _ in before {
    invariant are_true(found, before, after) and has_no_repeats(found)
    invariant every notice in found { after.has(notice.tap) or not _rest.has(notice.tap) }
    invariant every done: Tap {
      if (after.has(done) or not _rest.has(done)) and before.get(done) != after.get(done) {
        mentions(found, done)
      }
    }

    if not after.has(tap) { found.push(Notice { tap, news: :removed }) }
  }

  found
}
