// The words of requests and replies. README.md describes them.
import time
import ./building { Action, Arrangement, Booking, Repair }
import ./names { Name }
import ./notices { Notice }
import ./refusal { Refusal }
import ./state { Change, Outcome }
import ./subscriptions { Address }

const commands: [Str] = [
  "PING", "SUBSCRIBE", "AUTH", "REPAIRS", "PREVIEW", "LOAD", "CLOSE", "OPEN", "EXPECT", "FINISH",
  "BOOKINGS", "BOOK", "START", "CANCEL",
]

pub type Mode = publish | preview

pub type Request =
  | ping
  | subscribe(Address)
  | sign_in(token: Text)
  | list_repairs(building: Name)
  | list_bookings(building: Name)
  | load(mode: Mode, building: Text)  // The name is checked once the plan's lines have been read.
  | change(mode: Mode, building: Name, change: Change)

pub fn parse(line: Str) -> Request {
  words = line.words().list()
  match words {
    ["PING"] => :ping
    ["SUBSCRIBE", building, apartment] => {
      :subscribe(Address { building: names.parse(building), apartment: names.parse(apartment) })
    }
    ["AUTH", token] => :sign_in(token)
    ["REPAIRS", building] => :list_repairs(names.parse(building))
    ["BOOKINGS", building] => :list_bookings(names.parse(building))
    ["PREVIEW", ..] => parse_change(:preview, words[1..])
    [command, ..] if commands.has(command) => parse_change(:publish, words)
    else => fail Refusal.unknown_command
  }
}

fn parse_change(mode: Mode, words: [Str]) -> Request {
  action: Action = match words {
    ["LOAD", ..] => return :load(mode, words[1..].join(" "))
    ["BOOK" | "START" | "CANCEL", ..] => return parse_arrangement(mode, words)
    ["CLOSE", _, _, _, ..] => match words[words.size - 1].strip_prefix("until=") {
      none => :close(words[3..].map(names.parse), none)
      some(_) if words.size == 4 => fail Refusal.syntax
      some(until) => :close(words[3..words.size - 1].map(names.parse), parse_time(until))
    }
    ["OPEN", _, _, _, ..] => :open(words[3..].map(names.parse))
    ["EXPECT", _, _, "unknown"] => :reschedule(none)
    ["EXPECT", _, _, until] => :reschedule(parse_time(until))
    ["FINISH", _, _] => :finish
    else => fail Refusal.syntax
  }

  :change(mode, names.parse(words[1]), :act(names.parse(words[2]), action))
}

fn parse_arrangement(mode: Mode, words: [Str]) -> Request {
  action: Arrangement = match words {
    ["BOOK", _, _, _, _, _, ..] => {
      from = words[words.size - 2].strip_prefix("from=") else fail Refusal.syntax
      until = words[words.size - 1].strip_prefix("until=") else fail Refusal.syntax
      :book(words[3..words.size - 2].map(names.parse), parse_time(from), parse_time(until))
    }
    ["START", _, _] => :start
    ["CANCEL", _, _] => :cancel
    else => fail Refusal.syntax
  }

  :change(mode, names.parse(words[1]), :arrange(names.parse(words[2]), action))
}

fn parse_time(word: Str) -> Moment { time.parse(word) else fail Refusal.bad_time }

fn time_word(until: Moment?) -> Text { "{time.Timestamp.of(until else return "unknown")}" }

pub fn reply(lines: [Text]) -> Text { "OK {lines.size}\n" + lines.map(line => "{line}\n").join("") }

pub fn outcome_lines(outcome: Outcome) -> List<Text> {
  outcome.holds.map(hold => "KEEP-SHUT {hold.valve} {hold.repair} {hold.plumber}")
    + outcome.audience.map(notice => "TELL {notice_words(notice)}")
}

pub fn notice_line(building: Name, notice: Notice) -> Text {
  "NOTICE {building} {notice_words(notice)}"
}

fn notice_words(notice: Notice) -> Text {
  news: Text = match notice.news {
    :on => "on"
    :off(until) => "off {time_word(until)}"
    :still_off(until) => "still-off {time_word(until)}"
    :back => "back"
    :removed => "removed"
    :planned(spells) if spells.is_empty() => "planned none"
    :planned(spells) =>
      "planned " + spells.map(it => "{time_word(it.start)}/{time_word(it.end)}").join(" ")
  }

  "{notice.tap.apartment} {notice.tap.side.name} {news}"
}

pub fn repair_line(name: Name, repair: Repair) -> Text {
  "REPAIR {name} {repair.plumber} {time_word(repair.until)}" + valve_words(repair.valves)
}

pub fn booking_line(name: Name, booking: Booking) -> Text {
  "BOOKING {name} {booking.plumber} {time_word(booking.from)} {time_word(booking.until)}"
    + valve_words(booking.valves)
}

fn valve_words(valves: Set<Name>) -> Text { valves.keys().map(valve => " {valve}").join("") }
