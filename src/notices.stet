// What tenants are told when their supply changes, or their warnings do.
import ./network { Tap }

// `until` is when the water should be back, or none if nobody knows.
pub type Supply = on | off(until: Moment?)
pub type Supplies = Map<Tap, Supply>

// An unbroken stretch without water, from `start` up to `end`.
pub data Spell { start: Moment, end: Moment }

// The spells that each tap is warned of. A tap that has none is left out.
pub type Warnings = Map<Tap, List<Spell>>

// All that tenants are told of some taps.
pub data Outlook { supplies: Supplies = Supplies(), warnings: Warnings = Warnings() }

pub fn Outlook.warnings_of(self, tap: Tap) -> [Spell] { @warnings.get(tap) else [] }

pub type News =
  | on  // The tap is new to the listener, and has water.
  | off(until: Moment?)
  | still_off(until: Moment?)  // The time has changed.
  | back
  | removed               // The tap is no longer in the building's plan.
  | planned(List<Spell>)  // These warnings replace the last ones.

pub data Notice { tap: Tap, news: News }

fn news_of(before: Supply?, after: Supply) -> News? {
  if before == after { return none }
  match after {
    :on => if before is none { :on } else { :back }
    :off(until) => if before is some(:off(_)) { :still_off(until) } else { :off(until) }
  }
}

// What to tell someone who knows the outlook `before`, so that they know the one `after`.
pub fn between(before: Outlook, after: Outlook) -> List<Notice> {
  claim tells_changes(result, before, after)

  supply_notices(before, after) + warning_notices(before, after)
}

fn supply_notices(before: Outlook, after: Outlook) -> List<Notice> {
  claim tells_topic(result, :supply, before, after)

  var found = List<Notice>()
  for tap, supply in after.supplies {
    invariant are_true(found, before, after) and are_in_order(found)
    invariant every notice in found {
      notice.news.topic() is :supply
        and after.supplies.has(notice.tap)
        and not _rest.has(notice.tap)
    }

    invariant every done: Tap {
      if after.supplies.has(done)
          and not _rest.has(done)
          and before.supplies.get(done) != after.supplies.get(done) {
        mentions(found, done, :supply)
      }
    }

    if news_of(before.supplies.get(tap), supply) is some(news) { found.push(Notice { tap, news }) }
  }

  for tap, _ in before.supplies {
    invariant are_true(found, before, after) and are_in_order(found)
    invariant every notice in found {
      notice.news.topic() is :supply
        and (after.supplies.has(notice.tap) or not _rest.has(notice.tap))
    }

    invariant every done: Tap {
      if (after.supplies.has(done) or not _rest.has(done))
          and before.supplies.get(done) != after.supplies.get(done) {
        mentions(found, done, :supply)
      }
    }

    if not after.supplies.has(tap) { found.push(Notice { tap, news: :removed }) }
  }

  found
}

fn warning_notices(before: Outlook, after: Outlook) -> List<Notice> {
  claim tells_topic(result, :warnings, before, after)

  var found = List<Notice>()
  for tap, _ in after.supplies {
    spells = after.warnings_of(tap)
    if spells != before.warnings_of(tap) { found.push(Notice { tap, news: :planned(spells) }) }
  }

  found
}

// ## What the claims mean

// One tap's part of an outlook. It has no supply if the tap isn't there.
pub spec data Status { supply: Supply? = none, warnings: List<Spell>? = none }

pub spec fn Outlook.status(self, tap: Tap) -> Status {
  Status { supply: @supplies.get(tap), warnings: @warnings.get(tap) }
}

pub type Topic = supply | warnings

pub spec fn News.topic(self) -> Topic {
  if self is :planned(_) { :warnings } else { :supply }
}

// A tap that's gone has nothing to hear about its warnings.
pub spec fn has_changed(topic: Topic, before: Status, after: Status) -> Bool {
  match topic {
    :supply => before.supply != after.supply
    :warnings => after.supply is not none and (before.warnings else []) != (after.warnings else [])
  }
}

pub spec fn is_true(news: News, before: Status, after: Status) -> Bool {
  match news {
    :on => before.supply is none and after.supply is some(:on)
    :off(until) => before.supply is not some(:off(_)) and after.supply == some(:off(until))
    :still_off(until) => before.supply is some(:off(earlier))
      and earlier != until
      and after.supply == some(:off(until))
    :back => before.supply is some(:off(_)) and after.supply is some(:on)
    :removed => before.supply is not none and after.supply is none
    :planned(spells) => has_changed(:warnings, before, after) and spells == (after.warnings else [])
  }
}

pub spec fn mentions(notices: [Notice], tap: Tap, topic: Topic) -> Bool {
  any notice in notices { notice.tap == tap and notice.news.topic() == topic }
}

pub spec fn says_off(notices: [Notice], tap: Tap) -> Bool {
  any notice in notices { notice.tap == tap and notice.news is :off(_) }
}

// Each notice is true. A tap has one if its own supply has changed, then one if its own warnings
// have, and no others.
pub spec fn tells_changes(notices: [Notice], before: Outlook, after: Outlook) -> Bool {
  are_true(notices, before, after) and are_in_order(notices) and every tap: Tap {
    every topic: Topic {
      mentions(notices, tap, topic) == has_changed(topic, before.status(tap), after.status(tap))
    }
  }
}

// The same, for notices that are all on one topic.
spec fn tells_topic(notices: [Notice], topic: Topic, before: Outlook, after: Outlook) -> Bool {
  are_true(notices, before, after)
    and are_in_order(notices)
    and (every notice in notices { notice.news.topic() == topic })
    and every tap: Tap {
      mentions(notices, tap, topic) == has_changed(topic, before.status(tap), after.status(tap))
    }
}

spec fn are_true(notices: [Notice], before: Outlook, after: Outlook) -> Bool {
  every notice in notices {
    is_true(notice.news, before.status(notice.tap), after.status(notice.tap))
  }
}

spec fn are_in_order(notices: [Notice]) -> Bool {
  every later in 0..notices.size {
    every earlier in 0..later { may_precede(notices[earlier], notices[later]) }
  }
}

// A tap has one notice at most on each topic, and its warnings come last.
pub spec fn may_precede(earlier: Notice, later: Notice) -> Bool {
  earlier.tap != later.tap or (earlier.news.topic() is :supply and later.news.topic() is :warnings)
}
