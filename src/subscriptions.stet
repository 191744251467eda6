// The apartments that one connection listens to. Nothing is queued for a device. It's told how the
// saved outlook differs from what it last heard, so a slow one skips ahead to what's true now.
import ./names { Name }
import ./network { Tap }
import ./notices { Notice, Status, Topic, has_changed, is_true, mentions }
import ./refusal { Refusal }
import ./state { State, news_is_honest, supply_is_right }

const max_subscriptions = 64

pub data Address { building: Name, apartment: Name }

// How an apartment's two taps stand. This is kept small, since a connection holds one for each of
// its subscriptions.
data Standing { cold: Status = Status {}, hot: Status = Status {} }

fn Standing.of(state: State, address: Address) -> Standing {
  (cold, hot) = state.statuses_at(address.building, address.apartment)
  Standing { cold, hot }
}

fn Standing.notices_since(self, before: Standing, apartment: Name) -> List<Notice> {
  notices.about(Tap { apartment, side: :cold }, before.cold, @cold)
    + notices.about(Tap { apartment, side: :hot }, before.hot, @hot)
}

pub type Subscriptions { told: Map<Address, Standing> = Map() }

pub fn Subscriptions.new() -> Subscriptions {
  claim every address: Address { not result.listens_to(address) }

  Subscriptions {}
}

// Returns how the apartment's supplies stand, and their warnings if they have any.
pub fn Subscriptions.add(edit self, state: State, address: Address) -> List<Notice> {
  // The reply has a true notice for each of the apartment's supplies and lists of warnings, and for
  // nobody else's.
  claim if succeeds {
    every notice in result {
      is_true(notice.news, Status {}, state.status(address.building, notice.tap))
    }
  }

  claim if succeeds {
    every tap: Tap {
      every topic: Topic {
        mentions(result, tap, topic)
          == (tap.apartment == address.apartment
            and has_changed(topic, Status {}, state.status(address.building, tap)))
      }
    }
  }

  claim if succeeds and state.is_valid() {
    every notice in result { state.is_honest(address.building, notice) }
  }

  // It's accepted if the apartment is there and there's room, and it leaves the others alone.
  claim if old @told.size < 64
      and state.status(address.building, Tap { apartment: address.apartment, side: :cold }).supply
        is not none {
    succeeds
  }

  claim if succeeds {
    @listens_to(address) and @is_up_to_date(state, address)
  } else {
    identical(self, old self)
  }

  claim every other: Address {
    other == address or identical(@told.get(other), (old @told).get(other))
  }

  standing = Standing.of(state, address)
  if standing.cold.supply is none { fail Refusal.no_apartment(address.apartment) }
  if not @told.has(address) and @told.size >= max_subscriptions {
    fail Refusal.too_many(:subscriptions)
  }

  @told[address] = standing
  reply = standing.notices_since(Standing {}, address.apartment)
  prove every notice in reply {
    if state.is_valid() { state.is_honest(address.building, notice) }
  } by {
    news_is_honest(state, address.building, notice, Status {})
  }

  reply
}

pub fn Subscriptions.has_news(self, state: State) -> Bool {
  claim result == any address, _ in @told { not @is_up_to_date(state, address) }

  @told.any((address, told) => told != Standing.of(state, address))
}

pub fn Subscriptions.size(self) -> Size { @told.size }

// Subscriptions are numbered in the order that they were made.
pub fn Subscriptions.address(self, number: Int) -> read Address {
  require 0 <= number < @size()

  @told.key_at(number)
}

// Returns what the device has yet to hear about one of its apartments. It's only one, since a
// stalled device holds on to all that it has taken.
pub fn Subscriptions.take_news(edit self, state: State, number: Int) -> List<Notice> {
  require 0 <= number < @size()

  // Each notice is true, and is about that apartment.
  claim every notice in result { (old self).is_news(state, @address(number), notice) }

  // Each supply or list of warnings that differs from what the device last heard gets a notice, and
  // just one.
  claim every tap: Tap {
    every topic: Topic {
      if (old self).is_behind(state, @address(number), tap, topic) { mentions(result, tap, topic) }
    }
  }

  claim notices.are_in_order(result)

  // The device has then caught up with that apartment, and goes on listening to them all.
  claim @is_up_to_date(state, @address(number)) and @has_same_addresses(old self)
  claim every other: Address {
    other == @address(number) or identical(@told.get(other), (old @told).get(other))
  }

  // It's never told that water is off where there's a route, or on where there's none. Nor is it
  // warned of a time at which there would be one.
  claim if state.is_valid() {
    every notice in result { state.is_honest(@address(number).building, notice) }
  }

  // If it was last told of water that has now lost its route, it's told that the water is off.
  claim if state.is_valid() {
    every tap: Tap {
      if tap.apartment == @address(number).apartment
          and (old self).heard(@address(number).building, tap).supply is some(:on)
          and state.has_water(@address(number).building, tap) == false {
        notices.says_off(result, tap)
      }
    }
  }

  address = @told.key_at(number)
  standing = Standing.of(state, address)
  news = standing.notices_since(@told.value_at(number), address.apartment)
  prove every notice in news {
    if state.is_valid() { state.is_honest(address.building, notice) }
  } by {
    news_is_honest(state, address.building, notice, @heard(address.building, notice.tap))
  }

  prove every tap: Tap {
    if state.is_valid() and state.has_water(address.building, tap) == false {
      state.status(address.building, tap).supply is some(:off(_))
    }
  } by {
    supply_is_right(state, address.building, tap)
  }

  @told.value_at(number) = standing
  news
}

// Anyone may subscribe, so the reply mustn't give away a repair, a booking or a plumber. In any two
// states where the apartment's supplies and warnings are the same, so is the reply or the refusal.
// Nothing calls this, since it's here to be proved.
pub fn reveals_only_outlook(
  device: Subscriptions,
  one: State,
  other: State,
  address: Address,
) -> ProofOnly<Bool> fails nothing {
  claim result

  here = Standing.of(one, address)
  there = Standing.of(other, address)
  var first = copy device, second = copy device
  reply = first.answer(one, address)
  other_reply = second.answer(other, address)
  proof_only(if identical(here, there) { reply == other_reply })
}

type Answer = accepted(List<Notice>) | refused(Refusal)

fn Subscriptions.answer(edit self, state: State, address: Address) -> Answer {
  :accepted(@add(state, address) catch reason { return :refused(reason) })
}

// ## What the claims mean

pub spec fn Subscriptions.listens_to(self, address: Address) -> Bool { @told.has(address) }

spec fn address_of(building: Name, tap: Tap) -> Address {
  Address { building, apartment: tap.apartment }
}

// What the device was last told of this tap.
spec fn Subscriptions.heard(self, building: Name, tap: Tap) -> Status {
  told = @told.get(address_of(building, tap)) else return Status {}
  if tap.side is :cold { told.cold } else { told.hot }
}

spec fn Subscriptions.is_up_to_date(self, state: State, address: Address) -> Bool {
  every tap: Tap {
    if tap.apartment == address.apartment {
      @heard(address.building, tap) == state.status(address.building, tap)
    }
  }
}

spec fn Subscriptions.is_behind(
  self,
  state: State,
  address: Address,
  tap: Tap,
  topic: Topic,
) -> Bool {
  tap.apartment == address.apartment
    and has_changed(topic, @heard(address.building, tap), state.status(address.building, tap))
}

spec fn Subscriptions.is_news(self, state: State, address: Address, notice: Notice) -> Bool {
  notice.tap.apartment == address.apartment
    and is_true(
      notice.news,
      @heard(address.building, notice.tap),
      state.status(address.building, notice.tap),
    )
}

// So taking the news for each number leaves no apartment out.
pub proof fn each_has_a_number(device: Subscriptions, address: Address) {
  require device.listens_to(address)
  claim any number in 0..device.size() { device.address(number) == address }
}

// Both listen to the same apartments, under the same numbers.
pub spec fn Subscriptions.has_same_addresses(self, other: Subscriptions) -> Bool {
  @size() == other.size()
    and (every number in 0..@size() { @address(number) == other.address(number) })
    and every address: Address { @listens_to(address) == other.listens_to(address) }
}
