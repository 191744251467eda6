// What tenants are told when their supply changes, or their warnings do.
import ./network { Tap }

// `until` is when the water should be back, or none if nobody knows.
pub type Supply = on | off(until: Moment?)
pub type Supplies = Map<Tap, Supply>

// An unbroken stretch without water, from `start` up to `end`.
pub data Spell { start: Moment, end: Moment }

// The spells that each tap is warned of. A tap that has none is left out.
pub type Warnings = Map<Tap, List<Spell>>

// All that a building's tenants are told.
pub data Outlook { supplies: Supplies = Supplies(), warnings: Warnings = Warnings() }

// One tap's part of that. It has no supply if the tap isn't there.
pub data Status { supply: Supply? = none, warnings: List<Spell> = [] }

pub fn Outlook.status(self, tap: Tap) -> Status {
  Status { supply: @supplies.get(tap), warnings: @warnings.get(tap) else [] }
}

pub type News =
  | on  // The tap is new to the listener, and has water.
  | off(until: Moment?)
  | still_off(until: Moment?)  // The time has changed.
  | back
  | removed               // The tap is no longer in the building's plan.
  | planned(List<Spell>)  // These warnings replace the last ones.

pub data Notice { tap: Tap, news: News }

fn news_of(before: Supply?, after: Supply?) -> News? {
  if before == after { return none }
  match after {
    none => :removed
    some(:on) => if before is none { :on } else { :back }
    some(:off(until)) => if before is some(:off(_)) { :still_off(until) } else { :off(until) }
  }
}

// What to tell someone who knows the tap's status `before`, so that they know the one `after`.
pub fn about(tap: Tap, before: Status, after: Status) -> List<Notice> {
  claim every notice in result { notice.tap == tap and is_true(notice.news, before, after) }
  claim every topic: Topic {
    mentions(result, tap, topic) == has_changed(topic, before, after)
  }

  claim are_in_order(result)

  var found = List<Notice>()
  if news_of(before.supply, after.supply) is some(news) { found.push(Notice { tap, news }) }
  if after.supply is not none and after.warnings != before.warnings {
    found.push(Notice { tap, news: :planned(after.warnings) })
  }

  found
}

// The same, for each of a building's taps.
pub fn between(before: Outlook, after: Outlook) -> List<Notice> {
  claim tells_changes(result, before, after)

  var found = List<Notice>()
  for tap, _ in after.supplies {
    invariant are_true(found, before, after) and are_in_order(found)
    invariant every notice in found { after.supplies.has(notice.tap) and not _rest.has(notice.tap) }
    invariant every done: Tap {
      if after.supplies.has(done) and not _rest.has(done) { covers(found, done, before, after) }
    }

    found.append(about(tap, before.status(tap), after.status(tap)))
  }

  for tap, _ in before.supplies {
    invariant are_true(found, before, after) and are_in_order(found)
    invariant every notice in found { after.supplies.has(notice.tap) or not _rest.has(notice.tap) }
    invariant every done: Tap {
      if after.supplies.has(done) or not _rest.has(done) { covers(found, done, before, after) }
    }

    if not after.supplies.has(tap) { found.push(Notice { tap, news: :removed }) }
  }

  found
}

// ## What the claims mean

pub type Topic = supply | warnings

pub spec fn News.topic(self) -> Topic {
  if self is :planned(_) { :warnings } else { :supply }
}

// A tap that's gone has nothing to hear about its warnings.
pub spec fn has_changed(topic: Topic, before: Status, after: Status) -> Bool {
  match topic {
    :supply => before.supply != after.supply
    :warnings => after.supply is not none and before.warnings != after.warnings
  }
}

pub spec fn is_true(news: News, before: Status, after: Status) -> Bool {
  match news {
    :on => before.supply is none and after.supply is some(:on)
    :off(until) => before.supply is not some(:off(_)) and after.supply == some(:off(until))
    :still_off(until) => before.supply is some(:off(earlier))
      and earlier != until
      and after.supply == some(:off(until))
    :back => before.supply is some(:off(_)) and after.supply is some(:on)
    :removed => before.supply is not none and after.supply is none
    :planned(spells) => has_changed(:warnings, before, after) and spells == after.warnings
  }
}

pub spec fn mentions(notices: [Notice], tap: Tap, topic: Topic) -> Bool {
  any notice in notices { notice.tap == tap and notice.news.topic() == topic }
}

pub spec fn says_off(notices: [Notice], tap: Tap) -> Bool {
  any notice in notices { notice.tap == tap and notice.news is :off(_) }
}

// Each notice is true. A tap has one if its own supply has changed, then one if its own warnings
// have, and no others.
pub spec fn tells_changes(notices: [Notice], before: Outlook, after: Outlook) -> Bool {
  are_true(notices, before, after)
    and are_in_order(notices)
    and every tap: Tap { covers(notices, tap, before, after) }
}

spec fn covers(notices: [Notice], tap: Tap, before: Outlook, after: Outlook) -> Bool {
  mentions(notices, tap, :supply) == has_changed(:supply, before.status(tap), after.status(tap))
    and mentions(notices, tap, :warnings)
      == has_changed(:warnings, before.status(tap), after.status(tap))
}

spec fn are_true(notices: [Notice], before: Outlook, after: Outlook) -> Bool {
  every notice in notices {
    is_true(notice.news, before.status(notice.tap), after.status(notice.tap))
  }
}

pub spec fn are_in_order(notices: [Notice]) -> Bool {
  every later in 0..notices.size {
    every earlier in 0..later { may_precede(notices[earlier], notices[later]) }
  }
}

// A tap has one notice at most on each topic, and its warnings come last.
pub spec fn may_precede(earlier: Notice, later: Notice) -> Bool {
  earlier.tap != later.tap or (earlier.news.topic() is :supply and later.news.topic() is :warnings)
}
