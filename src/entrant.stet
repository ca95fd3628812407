// A brood that a user has entered, and how it follows its rules. Like a built-in brood, it has only
// a `View` to go on.
import unicode
import ./brood { brood_size }
import ./decision { Move, Reason, View }
import ./turns { opening_turns, turns_per_night }

pub data Entrant { name: Name, motto: Motto, rules: Rules = [] }

pub type Name = Text where 1 <= it.size <= 12 and it.bytes.all(byte => byte.is_letter())

pub type Motto = Text
  where 1 <= it.char_count() <= 50 and it.char_list().all(char => unicode.is_printable(char))

pub const max_rules = 20

pub type Rules = List<Rule> where it.size <= max_rules

pub data Rule { action: Action, tests: List<Test> = [] }

// A move takes at most those still buried, so `all` is just the largest amount.
pub type Action = wait | feint(Amount) | send(Amount)
pub type Amount = Int where 1 <= it <= brood_size

pub data Test { word: Word, comparison: Comparison, number: Number }

pub type Word = turn | heard | total | buried | eaten | safe
pub type Comparison = less | equal | greater
pub type Number = Int where 0 <= it <= 999

fn Word.value(self, view: View) -> Int {
  match self {
    :turn => view.heard.size + 1  // A user counts turns from 1.
    :heard => view.heard.last() else 0
    :total => view.heard.sum(count => Int(count))
    :buried => view.own.buried
    :eaten => view.own.eaten
    :safe => view.own.safe
  }
}

fn Test.accepts(self, value: Int) -> Bool {
  match @comparison {
    :less => value < @number
    :equal => value == @number
    :greater => value > @number
  }
}

fn Rule.holds(self, view: View) -> Bool { @tests.all(it => it.accepts(it.word.value(view))) }

fn Entrant.rule_for(self, view: View) -> read Rule? { @rules.first_where(rule => rule.holds(view)) }

pub fn Entrant.choose(self, view: View) -> Move {
  // A move takes at least one cicada, and only those that are still buried.
  claim result is :wait or 1 <= result.footsteps() <= view.own.buried

  // After the opening, it follows its first rule whose tests all hold, and waits if there's none.
  claim if view.heard.size < 2 or view.own.buried == 0 { result is :wait }
  claim if every rule in @rules { not applies(rule, view) } { result is :wait }
  claim every at, rule in @rules {
    if view.heard.size >= 2 and view.own.buried > 0 and is_first_to_apply(@rules, at, view) {
      obeys(result, rule.action, view.own.buried)
    }
  }

  claim never panics

  buried = view.own.buried
  if view.heard.size < opening_turns or buried == 0 { return :wait }

  rule = @rule_for(view) else return :wait
  match rule.action {
    :wait => :wait
    :feint(amount) => :feint(min(amount, buried))
    :send(amount) => :send(min(amount, buried))
  }
}

// Whether the rule would fail if this word had another value.
fn Rule.rules_out(self, word: Word, value: Int) -> Bool {
  @tests.any(it => it.word == word and not it.accepts(value))
}

// A reason for its move that the rule it follows bears out, in that the rule wouldn't hold without
// it. It isn't enough that the rule has the word in it, as in `heard < 5` or `safe = 0`.
pub fn Entrant.reason(self, view: View) -> Reason? {
  // There's no card about footsteps in a silence, about survivors when there are none, or about the
  // last minute before it's come. Nor does a card guess at an entered brood's nerve.
  claim match result {
    some(:last_turn) => view.heard.size == 11
    some(:survivor) => view.own.safe > 0
    some(:footsteps) => meaning(:heard, view) > 0
    some(:nerve) => false
    none => true
  }

  rule = try @rule_for(view)
  turn = Word.turn.value(view)
  earlier_footsteps = Word.total.value(view) - Word.heard.value(view)
  if turn == turns_per_night and rule.rules_out(:turn, turn - 1) { return :last_turn }
  if rule.rules_out(:safe, 0) { return :survivor }
  if rule.rules_out(:heard, 0) or rule.rules_out(:total, earlier_footsteps) { return :footsteps }
  none
}

// The claims read a rule for themselves, so that a slip in the code can't change what it says.
spec fn meaning(word: Word, view: View) -> Int {
  turns_over = view.heard.size
  match word {
    :turn => turns_over + 1
    :heard => if turns_over == 0 { 0 } else { view.heard[turns_over - 1] }
    :total => view.heard.sum(count => Int(count))
    :buried => view.own.buried
    :eaten => view.own.eaten
    :safe => view.own.safe
  }
}

spec fn applies(rule: Rule, view: View) -> Bool {
  every it in rule.tests {
    excess = meaning(it.word, view) - it.number
    (it.comparison is :less) == (excess < 0) and (it.comparison is :greater) == (excess > 0)
  }
}

spec fn is_first_to_apply(rules: [Rule], at: Int, view: View) -> Bool {
  every other, rule in rules {
    if other <= at { applies(rule, view) == (other == at) }
  }
}

spec fn obeys(move: Move, action: Action, buried: Int) -> Bool {
  match action {
    :wait => move is :wait
    :feint(amount) => move is :feint(count) and count == min(amount, buried)
    :send(amount) => move is :send(count) and count == min(amount, buried)
  }
}
