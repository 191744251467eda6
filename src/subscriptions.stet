// The apartments that one connection listens to. Nothing is queued for a device. It's told how the
// saved outlook differs from what it last heard, so a slow one skips ahead to what's true now.
import ./names { Name }
import ./network { Tap }
import ./notices { Notice, Status, Topic, has_changed, is_true, mentions }
import ./refusal { Refusal }
import ./state { State, news_is_honest, supply_is_right }

const max_subscriptions = 64

pub data Address { building: Name, apartment: Name }

// How an apartment's two taps stand. This is kept small, since a connection holds one for each of
// its subscriptions.
data Standing { cold: Status = Status {}, hot: Status = Status {} }

fn Standing.of(state: State, address: Address) -> Standing {
  (cold, hot) = state.statuses_at(address.building, address.apartment)
  Standing { cold, hot }
}

fn Standing.notices_since(self, before: Standing, apartment: Name) -> List<Notice> {
  notices.about(Tap { apartment, side: :cold }, before.cold, @cold)
    + notices.about(Tap { apartment, side: :hot }, before.hot, @hot)
}

pub type Subscriptions { told: Map<Address, Standing> = Map() }

pub fn Subscriptions.new() -> Subscriptions {
  claim every address: Address { not result.listens_to(address) }

  Subscriptions {}
}

// Returns how the apartment's supplies stand, and their warnings if they have any.
pub fn Subscriptions.add(edit self, state: State, address: Address) -> List<Notice> {
  // The reply has a true notice for each of the apartment's supplies and lists of warnings, and for
  // nobody else's.
  claim if succeeds {
    every notice in result {
      is_true(notice.news, Status {}, state.status(address.building, notice.tap))
    }
  }

  claim if succeeds {
    every tap: Tap {
      every topic: Topic {
        mentions(result, tap, topic)
          == (tap.apartment == address.apartment
            and has_changed(topic, Status {}, state.status(address.building, tap)))
      }
    }
  }

  claim if succeeds and state.is_valid() {
    every notice in result { state.is_honest(address.building, notice) }
  }

  // It's accepted if the apartment is there and there's room, and it leaves the others alone.
  claim if old @told.size < 64
      and state.status(address.building, Tap { apartment: address.apartment, side: :cold }).supply
        is not none {
    succeeds
  }

  claim if succeeds {
    @listens_to(address) and @is_up_to_date(state, address)
  } else {
    identical(self, old self)
  }

  claim every other: Address {
    other == address or identical(@told.get(other), (old @told).get(other))
  }

  standing = Standing.of(state, address)
  if standing.cold.supply is none { fail Refusal.no_apartment(address.apartment) }
  if not @told.has(address) and @told.size >= max_subscriptions {
    fail Refusal.too_many(:subscriptions)
  }

  @told[address] = standing
  reply = standing.notices_since(Standing {}, address.apartment)
  prove every notice in reply {
    if state.is_valid() { state.is_honest(address.building, notice) }
  } by {
    news_is_honest(state, address.building, notice, Status {})
  }

  reply
}

pub fn Subscriptions.has_news(self, state: State) -> Bool {
  claim result == any address, _ in @told { not @is_up_to_date(state, address) }

  @told.any((address, told) => told != Standing.of(state, address))
}

// Returns what the device has yet to hear, with the building that each notice is about. An
// apartment's notices share that name, since a stalled device holds on to them all.
pub fn Subscriptions.take_news(edit self, state: State) -> List<(Frozen<Name>, Notice)> {
  // Each notice is true, and is about an apartment that the device listens to.
  claim every (building, notice) in result { (old self).is_news(state, building.value, notice) }

  // Each supply or list of warnings that differs from what the device last heard gets a notice, and
  // just one.
  claim every building: Name {
    every tap: Tap {
      every topic: Topic {
        if (old self).is_behind(state, building, tap, topic) {
          has_notice(result, building, tap, topic)
        }
      }
    }
  }

  claim are_in_order(result)

  // The device has then caught up, and goes on listening.
  claim every address: Address {
    @listens_to(address) == (old self).listens_to(address)
      and if @listens_to(address) { @is_up_to_date(state, address) }
  }

  // It's never told that water is off where there's a route, or on where there's none. Nor is it
  // warned of a time at which there would be one.
  claim if state.is_valid() {
    every (building, notice) in result { state.is_honest(building.value, notice) }
  }

  // If it was last told of water that has now lost its route, it's told that the water is off.
  claim if state.is_valid() {
    every building: Name {
      every tap: Tap {
        if (old self).heard(building, tap).supply is some(:on)
            and state.has_water(building, tap) == false {
          result.any(
            ((about, notice)) => about.value == building
              and notice.tap == tap
              and notice.news is :off(_)
          )
        }
      }
    }
  }

  var news = List<(Frozen<Name>, Notice)>()
  for address, edit told in @told {
    invariant every (building, notice) in news {
      (old self).is_news(state, building.value, notice)
        and not _rest.has(address_of(building.value, notice.tap))
    }

    invariant every building: Name {
      every tap: Tap {
        every topic: Topic {
          if (old self).is_behind(state, building, tap, topic)
              and not _rest.has(address_of(building, tap)) {
            has_notice(news, building, tap, topic)
          }
        }
      }
    }

    standing = Standing.of(state, address)
    shared_name = Frozen.of(address.building)
    news.append(
      standing.notices_since(told, address.apartment).map(notice => (shared_name, notice))
    )
    told = standing
  }

  prove every (building, notice) in news {
    if state.is_valid() { state.is_honest(building.value, notice) }
  } by {
    news_is_honest(state, building.value, notice, (old self).heard(building.value, notice.tap))
  }

  prove every building: Name {
    every tap: Tap {
      if state.is_valid()
          and (old self).heard(building, tap).supply is some(:on)
          and state.has_water(building, tap) == false {
        state.status(building, tap).supply is some(:off(_))
          and has_notice(news, building, tap, :supply)
      }
    }
  } by {
    supply_is_right(state, building, tap)
    prove (old self).is_behind(state, building, tap, :supply)
  }

  news
}

// Anyone may subscribe, so the reply mustn't give away a repair, a booking or a plumber. In any two
// states where the apartment's supplies and warnings are the same, so is the reply or the refusal.
// Nothing calls this, since it's here to be proved.
pub fn reveals_only_outlook(
  device: Subscriptions,
  one: State,
  other: State,
  address: Address,
) -> ProofOnly<Bool> fails nothing {
  claim result

  here = Standing.of(one, address)
  there = Standing.of(other, address)
  var first = copy device, second = copy device
  reply = first.answer(one, address)
  other_reply = second.answer(other, address)
  proof_only(if identical(here, there) { reply == other_reply })
}

type Answer = accepted(List<Notice>) | refused(Refusal)

fn Subscriptions.answer(edit self, state: State, address: Address) -> Answer {
  :accepted(@add(state, address) catch reason { return :refused(reason) })
}

// ## What the claims mean

pub spec fn Subscriptions.listens_to(self, address: Address) -> Bool { @told.has(address) }

spec fn address_of(building: Name, tap: Tap) -> Address {
  Address { building, apartment: tap.apartment }
}

// What the device was last told of this tap.
spec fn Subscriptions.heard(self, building: Name, tap: Tap) -> Status {
  told = @told.get(address_of(building, tap)) else return Status {}
  if tap.side is :cold { told.cold } else { told.hot }
}

spec fn Subscriptions.is_up_to_date(self, state: State, address: Address) -> Bool {
  every tap: Tap {
    if tap.apartment == address.apartment {
      @heard(address.building, tap) == state.status(address.building, tap)
    }
  }
}

spec fn Subscriptions.is_behind(
  self,
  state: State,
  building: Name,
  tap: Tap,
  topic: Topic,
) -> Bool {
  @listens_to(address_of(building, tap))
    and has_changed(topic, @heard(building, tap), state.status(building, tap))
}

spec fn Subscriptions.is_news(self, state: State, building: Name, notice: Notice) -> Bool {
  @listens_to(address_of(building, notice.tap))
    and is_true(notice.news, @heard(building, notice.tap), state.status(building, notice.tap))
}

spec fn has_notice(news: [(Frozen<Name>, Notice)], building: Name, tap: Tap, topic: Topic) -> Bool {
  any item in news {
    item.0.value == building and item.1.tap == tap and item.1.news.topic() == topic
  }
}

spec fn are_in_order(news: [(Frozen<Name>, Notice)]) -> Bool {
  every later in 0..news.size {
    every earlier in 0..later {
      news[earlier].0.value != news[later].0.value
        or notices.may_precede(news[earlier].1, news[later].1)
    }
  }
}
