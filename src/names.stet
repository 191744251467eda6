// What buildings, apartments, valves and the like are called.
import ./refusal { Refusal }

const max_name_size = 64
const name_bytes = ascii_set_where(c => c is 'a'..='z' | 'A'..='Z' | '0'..='9' | '-' | '_' | '.')

// A name is one word of the protocol, so it can be put in a reply as it is.
pub type Name = Text
  where 1 <= it.size <= max_name_size and it.bytes.all(byte => name_bytes.has(byte))

pub fn parse(word: Str) -> Name { Name.of(word) else fail Refusal.bad_name }

expect Name.of("Flat_1.2-b") is not none
expect Name.of("a".repeat(64)) is not none
expect Name.of(each("", "a b", "a\r", "é", "a".repeat(65))) is none
