// Reads the file in which a user enters broods. README.md gives the format.
import ./brood { brood_size }
import ./entrant { Action, Amount, Comparison, Entrant, Motto, Name, Number, Rule, Test, Word }
import ./strategy { Strategy }

const max_broods = 8

pub table Problem | message: LogLine {
  not_utf8        | "this isn't UTF-8 text"
  unknown_start   | "a line has to begin with brood, wait, send, feint or #"
  no_colon        | "a brood needs a name, a colon and a motto"
  bad_name        | "a name has to be 1 to 12 ASCII letters"
  name_taken      | "another brood has that name, ignoring case"
  bad_motto       | "a motto has to be 1 to 50 printable characters"
  too_many_broods | "at most 8 broods can be entered"
  no_brood_yet    | "a rule has to come after a brood's name and motto"
  too_many_rules  | "a brood can have at most 20 rules"
  bad_amount      | "send and feint need a number from 1 to 40, or all"
  no_if           | "a move can only be followed by if and its tests"
  bad_test        | "a test is a word, then <, = or >, then a number, and tests are joined by and"
  unknown_word    | "a test's word has to be turn, heard, total, buried, eaten or safe"
  bad_number      | "a test's number has to be from 0 to 999"
}

// Lines are counted from 1.
pub type Refusal = bad_line(Int, Problem) | no_brood

pub Refusal is Shown {
  fn text(self) -> LogLine {
    match self {
      :bad_line(number, problem) => "line {number}: {problem.message}"
      :no_brood => "the file has no brood in it"
    }
  }
}

pub fn parse(file: [u8]) -> List<Entrant> {
  claim if succeeds { 1 <= result.size <= 8 and have_own_names(result) }

  // A line ends at LF, at CR, or at CR LF, which counts as one.
  var entrants = List<Entrant>(), number = 0
  for part in (file.strip_prefix("\u{feff}") else file).split('\n') {
    for line in (part.strip_suffix("\r") else part).split('\r') {
      number += 1
      add_line(edit entrants, line.trim()) catch problem { fail Refusal.bad_line(number, problem) }
    }
  }

  if entrants.is_empty() { fail Refusal.no_brood }
  entrants
}

// Whether each name differs from every other brood's, ignoring case.
spec fn have_own_names(entrants: [Entrant]) -> Bool {
  every at, one in entrants {
    every strategy: Strategy { not strategy.title.equals_no_case_ascii(one.name) }
      and every other in entrants[..at] { not other.name.equals_no_case_ascii(one.name) }
  }
}

fn add_line(edit entrants: List<Entrant>, bytes: [u8]) {
  proved require entrants.size <= 8 and have_own_names(entrants)
  claim entrants.size <= 8 and have_own_names(entrants)

  if bytes.is_empty() or bytes.starts_with("#") { return }

  line = bytes.utf8() else fail Problem.not_utf8
  if line.words().first() == "brood" {
    newcomer = parse_heading(line.trim_prefix("brood"))
    if is_taken(newcomer.name, entrants) { fail Problem.name_taken }
    if entrants.size == max_broods { fail Problem.too_many_broods }
    entrants.push(newcomer)
  } else {
    rule = parse_rule(line)
    if entrants.is_empty() { fail Problem.no_brood_yet }
    edit rules = entrants[entrants.size - 1].rules
    if rules.size == entrant.max_rules { fail Problem.too_many_rules }
    rules.push(rule)
  }
}

fn is_taken(name: Str, entrants: [Entrant]) -> Bool {
  Strategy.all.any(it => it.title.equals_no_case_ascii(name))
    or entrants.any(it => it.name.equals_no_case_ascii(name))
}

fn parse_heading(text: Str) -> Entrant {
  (before, some(after)) = text.cut(':') else fail Problem.no_colon
  name = Name.of(before.trim()) else fail Problem.bad_name

  // This splits at spaces alone, so that a tab stays in and is refused.
  words = after.trim().split(' ').filter(word => not word.is_empty())
  motto = Motto.of(words.join(" ")) else fail Problem.bad_motto
  Entrant { name, motto }
}

fn parse_rule(line: Str) -> Rule {
  spaced = line.replace("<", " < ").replace("=", " = ").replace(">", " > ")
  words = spaced.words().list()
  action: Action = match words {
    ["wait", ..] => :wait
    ["send", ..] => :send(parse_amount(words.get(1)))
    ["feint", ..] => :feint(parse_amount(words.get(1)))
    else => fail Problem.unknown_start
  }

  rest = words[if action is :wait { 1 } else { 2 }..]
  if rest.is_empty() { return Rule { action } }
  if rest[0] != "if" { fail Problem.no_if }
  Rule { action, tests: rest[1..].split_where(word => word == "and").map(it => parse_test(it)) }
}

fn parse_amount(word: Str?) -> Amount {
  if word == "all" { return brood_size }

  number = word?.parse_digits(10) else fail Problem.bad_amount
  Amount.of(number) else fail Problem.bad_amount
}

fn parse_test(words: [Str]) -> Test {
  [name, sign, digits] = words else fail Problem.bad_test
  word = Word.from_name(name) else fail Problem.unknown_word
  comparison: Comparison = match sign {
    "<" => :less
    "=" => :equal
    ">" => :greater
    else => fail Problem.bad_test
  }

  value = digits.parse_digits(10) else fail Problem.bad_number
  number = Number.of(value) else fail Problem.bad_number
  Test { word, comparison, number }
}
