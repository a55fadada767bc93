// Reads the list that says which puzzles a book has, such as `3xcalm:5,breezy,stormy@7`.
import ./grade { Grade }
import ./grid { Side }

pub const max_puzzles = 24

// One puzzle that's asked for. A favorite is one that has its own seed.
pub data Request { level: Grade, side: Side, seed: Int? = none } where level.comes_in(side)

pub type Requests = List<Request> where 1 <= it.size <= max_puzzles

pub type Mistake = bad_entry | wrong_size(Grade) | too_many | bad_seed | count_with_seed

pub fn Mistake.message(self) -> LogLine {
  match self {
    :bad_entry => "--book takes entries between commas, without spaces, as in 3xcalm:5,breezy. Each is calm, breezy, gusty or stormy, with an optional count (1 or more) before it and an optional size after it. One with no count can end with @ and its own seed, as in gusty:9@412"
    :wrong_size(level) =>
      "in --book, a {level} puzzle needs a size from {level.smallest} to {level.largest}"
    :too_many => "--book takes 1 to {max_puzzles} puzzles in all"
    :bad_seed => "in --book, an @ needs a seed after it, as in gusty:9@412. A seed is digits, with a minus if it's negative, from {Int.min_value()} to {Int.max_value()}"
    :count_with_seed =>
      "in --book, an entry can have a count or a seed but not both, as in 2xcalm,gusty:9@412"
  }
}

// Returns a request for each puzzle, in the list's order.
pub fn parse(list: Str) -> Requests {
  var requests = List<Request>()
  for entry in list.split(',') {
    (count, request) = parse_entry(entry)
    if count > max_puzzles - requests.size { fail Mistake.too_many }
    requests.grow_by(count, request)
  }

  requests
}

fn parse_entry(entry: Str) -> (Int, Request) {
  (before_seed, seed_text) = entry.cut('@')
  seed = seed_text.map(text => parse_seed(text))

  // No grade has an x in its name.
  (count, rest) = match before_seed.cut('x') {
    (_, some(_)) if seed is not none => fail Mistake.count_with_seed
    (digits, some(after)) => (parse_number(digits, :too_many), after)
    (_, none) => (1, before_seed)
  }

  if count < 1 { fail Mistake.bad_entry }

  (name, size_digits) = rest.cut(':')
  level = Grade.from_name(name) else fail Mistake.bad_entry
  size = if size_digits is some(digits) {
    parse_number(digits, :wrong_size(level))
  } else {
    level.usual
  }

  if Side.of(size) is some(side) and level.comes_in(side) {
    return (count, Request { level, side, seed })
  }

  fail Mistake.wrong_size(level)
}

fn parse_seed(text: Str) -> Int {
  if text.starts_with("+") { fail Mistake.bad_seed }
  text.to_int() else fail Mistake.bad_seed
}

fn parse_number(digits: Str, if_too_large: Mistake) -> Int {
  if digits.is_empty() or not digits.bytes.all(byte => byte.is_digit()) { fail Mistake.bad_entry }
  digits.parse_digits(10) else fail if_too_large
}
