// The topics that a comment can be given, and their keys.
import unicode

// The digits, and then the letters that aren't commands.
const keys = "1234567890abcdfghijklmnoprsvwxyz"

pub type Topics { pub readonly names: List<Text> }
  claim are_usable(@names)

// Names that `Topics.new` accepts and keeps as they are.
pub spec fn are_usable(names: [Text]) -> Bool {
  2 <= names.size <= 32
    and (every name in names { not name.is_empty() and unicode.trim(name) == name })
    and every later in 0..names.size {
      every earlier in 0..later {
        unicode.name_key(names[earlier]) != unicode.name_key(names[later])
      }
    }
}

pub table Problem | message: LogLine {
  too_few         | "there have to be at least two topics"
  too_many        | "there are keys for only 32 topics"
  blank           | "a topic has no name"
  repeated        | "two topics have the same name"
}

pub fn Topics.new(given: [Text]) -> Topics {
  claim if are_usable(given) { succeeds and result.names == given }

  if given.size < 2 { fail Problem.too_few }
  if given.size > keys.size { fail Problem.too_many }

  names = given.map(name => copy unicode.trim(name))
  if names.any(name => name.is_empty()) { fail Problem.blank }
  if Set.of(names.map(name => unicode.name_key(name))).size < names.size { fail Problem.repeated }
  Topics { names }
}

// Reads a list such as "billing, shipping".
pub fn Topics.parse(list: Str) -> Topics { Topics.new(list.split(',').map(name => copy name)) }

pub fn Topics.find(self, name: Str) -> Size? {
  claim every at, own in @names {
    if own == name { result == at }
  }

  claim if result is some(at) {
    at < @names.size and unicode.name_key(@names[at]) == unicode.name_key(name)
  }

  @names.find_where(each => unicode.name_key(each) == unicode.name_key(name))
}

pub fn key(topic: Size) -> Char { Char(keys[topic]) }

expect Topics.parse("billing, late parcel").names == ["billing", "late parcel"]
expect Topics.parse("billing,shipping").find("Shipping") == 1
expect Topics.parse("billing") fails Problem.too_few
expect Topics.parse("billing,,shipping") fails Problem.blank
expect Topics.parse("billing, Billing") fails Problem.repeated
expect Topics.new(List.filled_by(32, number => "{number}")).names.size == 32
expect Topics.new(List.filled_by(33, number => "{number}")) fails Problem.too_many
