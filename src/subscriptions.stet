// The apartments that one connection listens to. Nothing is queued for a device. It's told how the
// saved supplies differ from what it last heard, so a slow one skips ahead to what's true now.
import ./names { Name }
import ./notices { Notice, Supplies }
import ./refusal { Refusal }
import ./state { State }

const max_subscriptions = 64

pub data Address { building: Name, apartment: Name }

pub type Subscriptions { told: Map<Address, Supplies> = Map() }

pub fn Subscriptions.new() -> Subscriptions { Subscriptions {} }

// Returns how the apartment's supplies stand.
pub fn Subscriptions.add(edit self, state: State, address: Address) -> List<Notice> {
  supplies = state.supplies_at(address.building, address.apartment)
  if supplies.is_empty() { fail Refusal.no_apartment(address.apartment) }
  if not @told.has(address) and @told.size >= max_subscriptions {
    fail Refusal.too_many(:subscriptions)
  }

  @told[address] = supplies
  notices.between(Supplies(), supplies)
}

pub fn Subscriptions.has_news(self, state: State) -> Bool {
  @told.any((address, told) => told != state.supplies_at(address.building, address.apartment))
}

// Returns what the device has yet to hear, with the building that each notice is about.
pub fn Subscriptions.take_news(edit self, state: State) -> List<(Name, Notice)> {
  var news = List<(Name, Notice)>()
  for address, edit told in @told {
    supplies = state.supplies_at(address.building, address.apartment)
    for notice in notices.between(told, supplies) { news.push((address.building, notice)) }
    told = supplies
  }

  news
}
