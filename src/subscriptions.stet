// The apartments that one connection listens to. Nothing is queued for a device. It's told how the
// saved supplies differ from what it last heard, so a slow one skips ahead to what's true now.
import ./names { Name }
import ./network { Tap }
import ./notices { Notice, Supplies, Supply, is_true, mentions }
import ./refusal { Refusal }
import ./state { State }

const max_subscriptions = 64

pub data Address { building: Name, apartment: Name }

pub type Subscriptions { told: Map<Address, Supplies> = Map() }
  claim every address, told in @told {
    every tap, _ in told { tap.apartment == address.apartment }
  }

pub fn Subscriptions.new() -> Subscriptions {
  claim every address: Address { not result.listens_to(address) }

  Subscriptions {}
}

// Returns how the apartment's supplies stand.
pub fn Subscriptions.add(edit self, state: State, address: Address) -> List<Notice> {
  // The reply has a true notice for each of the apartment's supplies, and for nobody else's.
  claim if succeeds {
    every notice in result {
      is_true(notice.news, none, state.supply(address.building, notice.tap))
    }
  }

  claim if succeeds {
    every tap: Tap {
      mentions(result, tap)
        == (tap.apartment == address.apartment and state.supply(address.building, tap) is not none)
    }
  }

  claim if succeeds and state.is_valid() {
    every notice in result { state.is_honest(address.building, notice) }
  }

  // It's accepted if the apartment is there and there's room, and it leaves the others alone.
  claim if old @told.size < 64
      and state.supply(address.building, Tap { apartment: address.apartment, side: :cold })
        is not none {
    succeeds
  }

  claim if succeeds {
    @listens_to(address) and @is_up_to_date(state, address)
  } else {
    identical(self, old self)
  }

  claim every other: Address {
    other == address or identical(@told.get(other), (old @told).get(other))
  }

  supplies = state.supplies_at(address.building, address.apartment)
  if supplies.is_empty() { fail Refusal.no_apartment(address.apartment) }
  if not @told.has(address) and @told.size >= max_subscriptions {
    fail Refusal.too_many(:subscriptions)
  }

  @told[address] = supplies
  notices.between(Supplies(), supplies)
}

pub fn Subscriptions.has_news(self, state: State) -> Bool {
  claim result == any address, _ in @told { not @is_up_to_date(state, address) }

  @told.any((address, told) => told != state.supplies_at(address.building, address.apartment))
}

// Returns what the device has yet to hear, with the building that each notice is about.
pub fn Subscriptions.take_news(edit self, state: State) -> List<(Name, Notice)> {
  // Each notice is true, and is about an apartment that the device listens to.
  claim every (building, notice) in result { (old self).is_news(state, building, notice) }

  // Each supply that differs from what the device last heard gets a notice, and just one.
  claim every building: Name {
    every tap: Tap {
      if (old self).is_behind(state, building, tap) { has_notice(result, building, tap) }
    }
  }

  claim has_no_repeats(result)

  // The device has then caught up, and goes on listening.
  claim every address: Address {
    @listens_to(address) == (old self).listens_to(address)
      and if @listens_to(address) { @is_up_to_date(state, address) }
  }

  // It's never told that water is off where there's a route, or on where there's none.
  claim if state.is_valid() {
    every (building, notice) in result { state.is_honest(building, notice) }
  }

  // If it was last told of water that has now lost its route, it's told that the water is off.
  claim if state.is_valid() {
    every building: Name {
      every tap: Tap {
        if (old self).heard(building, tap) is some(:on)
            and state.has_water(building, tap) == false {
          result.any(
            ((about, notice)) => about == building and notice.tap == tap and notice.news is :off(_)
          )
        }
      }
    }
  }

  var news = List<(Name, Notice)>()
  for address, edit told in @told {
    invariant every (building, notice) in news {
      (old self).is_news(state, building, notice)
        and not _rest.has(address_of(building, notice.tap))
    }

    invariant every building: Name {
      every tap: Tap {
        if (old self).is_behind(state, building, tap) and not _rest.has(address_of(building, tap)) {
          has_notice(news, building, tap)
        }
      }
    }

    supplies = state.supplies_at(address.building, address.apartment)
    news.append(notices.between(told, supplies).map(notice => (address.building, notice)))
    told = supplies
  }

  news
}

// Anyone may subscribe, so the reply mustn't give away a repair or a plumber. In any two states
// where the apartment's supplies are the same, so is the reply or the refusal. Nothing calls this,
// since it's here to be proved.
pub fn reveals_only_supplies(
  device: Subscriptions,
  one: State,
  other: State,
  address: Address,
) -> ProofOnly<Bool> fails nothing {
  claim result

  here = one.supplies_at(address.building, address.apartment)
  there = other.supplies_at(address.building, address.apartment)
  var first = copy device, second = copy device
  reply = first.answer(one, address)
  other_reply = second.answer(other, address)
  proof_only(if identical(here, there) { reply == other_reply })
}

type Answer = accepted(List<Notice>) | refused(Refusal)

fn Subscriptions.answer(edit self, state: State, address: Address) -> Answer {
  :accepted(@add(state, address) catch reason { return :refused(reason) })
}

// ## What the claims mean

pub spec fn Subscriptions.listens_to(self, address: Address) -> Bool { @told.has(address) }

spec fn address_of(building: Name, tap: Tap) -> Address {
  Address { building, apartment: tap.apartment }
}

// What the device was last told of this tap.
spec fn Subscriptions.heard(self, building: Name, tap: Tap) -> Supply? {
  (try @told.get(address_of(building, tap))).get(tap)
}

spec fn Subscriptions.is_up_to_date(self, state: State, address: Address) -> Bool {
  every tap: Tap {
    if tap.apartment == address.apartment {
      @heard(address.building, tap) == state.supply(address.building, tap)
    }
  }
}

spec fn Subscriptions.is_behind(self, state: State, building: Name, tap: Tap) -> Bool {
  @listens_to(address_of(building, tap)) and @heard(building, tap) != state.supply(building, tap)
}

spec fn Subscriptions.is_news(self, state: State, building: Name, notice: Notice) -> Bool {
  @listens_to(address_of(building, notice.tap))
    and is_true(notice.news, @heard(building, notice.tap), state.supply(building, notice.tap))
}

spec fn has_notice(news: [(Name, Notice)], building: Name, tap: Tap) -> Bool {
  any item in news { item.0 == building and item.1.tap == tap }
}

spec fn has_no_repeats(news: [(Name, Notice)]) -> Bool {
  every later in 0..news.size {
    every earlier in 0..later {
      news[earlier].0 != news[later].0 or news[earlier].1.tap != news[later].1.tap
    }
  }
}
