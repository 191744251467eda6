// Why a request was refused. A refused request changes nothing. README.md lists these for clients.
import ./names { Name }

pub type Quota =
  | buildings
  | points
  | links
  | apartments
  | repairs
  | bookings
  | valves
  | subscriptions
  | tries

pub type Refusal =
  | unknown_command
  | bad_token
  | denied  // The client hasn't signed in, or only staff may do that.
  | syntax  // A line doesn't have the words that it should.
  | bad_name
  | bad_time
  | past_time
  | too_many(Quota)
  | duplicate(Name)    // A name is already in use, or a plan joins a point to itself.
  | no_point(Name)     // A plan uses a point that it hasn't declared.
  | wrong_side(Name)   // A plan has a hot point where a cold one belongs, or the reverse.
  | unconnected(Name)  // A point would have no water even with every valve open.
  | no_apartments
  | on_line(Int, Refusal)  // Which line of a plan is wrong, counting from 1.
  | valve_held(Name)       // A plan leaves out a valve that a repair holds, or that's booked.
  | no_building(Name)
  | no_apartment(Name)
  | no_repair(Name)
  | no_booking(Name)
  | no_valve(Name)
  | not_held(Name)  // The repair doesn't hold this valve, so it can't open it.
  | not_yours(plumber: Name)

// What the client is sent after "ERR".
pub fn Refusal.words(self) -> Text {
  match self {
    :unknown_command => "unknown-command"
    :bad_token => "bad-token"
    :denied => "denied"
    :syntax => "syntax"
    :bad_name => "bad-name"
    :bad_time => "bad-time"
    :past_time => "past-time"
    :too_many(quota) => "too-many {quota.name}"
    :duplicate(name) => "duplicate {name}"
    :no_point(name) => "no-point {name}"
    :wrong_side(name) => "wrong-side {name}"
    :unconnected(name) => "unconnected {name}"
    :no_apartments => "no-apartments"
    :on_line(number, reason) => "{reason.words()} line {number}"
    :valve_held(name) => "valve-held {name}"
    :no_building(name) => "no-building {name}"
    :no_apartment(name) => "no-apartment {name}"
    :no_repair(name) => "no-repair {name}"
    :no_booking(name) => "no-booking {name}"
    :no_valve(name) => "no-valve {name}"
    :not_held(name) => "not-held {name}"
    :not_yours(plumber) => "not-yours {plumber}"
  }
}

// After these, the client may be guessing tokens or speaking some other protocol, or the lines of
// a plan may be on their way. Either way, what follows mustn't be run as commands.
pub fn Refusal.ends_connection(self) -> Bool {
  self is :unknown_command | :bad_token | :too_many(:tries) | :denied
}
