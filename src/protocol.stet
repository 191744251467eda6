// The words of requests and replies. README.md describes them.
import ./building { Action, Repair }
import ./names { Name }
import ./notices { Notice }
import ./refusal { Refusal }
import ./state { Outcome }
import ./subscriptions { Address }

const commands: [Str] = ["PING", "SUBSCRIBE", "AUTH", "LOAD", "CLOSE", "OPEN", "FINISH", "REPAIRS"]

pub type Request =
  | ping
  | subscribe(Address)
  | sign_in(token: Text)
  | load(building: Text)  // The name is checked once the plan's lines have been read.
  | act(building: Name, repair: Name, action: Action)
  | list_repairs(building: Name)

pub fn parse(line: Str) -> Request {
  words = line.words().list()
  match words {
    ["PING"] => :ping
    ["SUBSCRIBE", building, apartment] => {
      :subscribe(Address { building: names.parse(building), apartment: names.parse(apartment) })
    }
    ["AUTH", token] => :sign_in(token)
    ["LOAD", building] => :load(building)
    ["CLOSE", _, _, _, ..] => act(words, :close(words[3..].map(names.parse)))
    ["OPEN", _, _, _, ..] => act(words, :open(words[3..].map(names.parse)))
    ["FINISH", _, _] => act(words, :finish)
    ["REPAIRS", building] => :list_repairs(names.parse(building))
    [command, ..] if commands.has(command) => fail Refusal.syntax
    else => fail Refusal.unknown_command
  }
}

fn act(words: [Str], action: Action) -> Request {
  :act(names.parse(words[1]), names.parse(words[2]), action)
}

pub fn reply(lines: [Text]) -> Text { "OK {lines.size}\n" + lines.map(line => "{line}\n").join("") }

pub fn outcome_lines(outcome: Outcome) -> List<Text> {
  outcome.holds.map(hold => "KEEP-SHUT {hold.valve} {hold.repair} {hold.plumber}")
    + outcome.audience.map(notice => "TELL {notice_words(notice)}")
}

pub fn notice_line(building: Name, notice: Notice) -> Text {
  "NOTICE {building} {notice_words(notice)}"
}

fn notice_words(notice: Notice) -> Text {
  "{notice.tap.apartment} {notice.tap.side.name} {notice.news.name}"
}

pub fn repair_line(name: Name, repair: Repair) -> Text {
  "REPAIR {name} {repair.plumber}" + repair.valves.keys().map(valve => " {valve}").join("")
}
