// Broods, matches and the clock's readings, for the tests to share.
import random
import ./brood { Brood, Count }
import ./brood_file
import ./entrant { Action, Comparison, Entrant, Name, Rule, Rules, Test, Word }
import ./field { Appetite }
import ./player { Player }
import ./sides { Pair }
import ./standoff { Match }
import ./strategy { BuiltIn, Strategy }

// What the film's clock reads in each turn.
pub const hours = [
  "12:00", "12:30", "1:00", "1:30", "2:00", "2:30", "3:00", "3:30", "4:00", "4:30", "5:00", "5:30",
]

// An entered brood is given by a seed for `lively`.
pub type Casting = built_in(BuiltIn) | entered(Int)

pub data Fixture { players: Pair<Casting>, appetite: Appetite, seed: Int }

fn Casting.player(self, name: Name) -> Player {
  match self {
    :built_in(brood) => :built_in(brood)
    :entered(seed) => :entered(lively(name, seed))
  }
}

pub fn Fixture.play(self) -> Match {
  match_between(@players.left.player("Lurkers"), @players.right.player("Larks"), @appetite, @seed)
}

// A brood whose random rules often hold, as those of a generated `Entrant` seldom do.
pub fn lively(name: Name, seed: Int) -> Entrant {
  var rng = random.new(seed), rules = List<Rule>()
  for _ in 0..rng.between(1, 6) {
    var tests = List<Test>()
    for _ in 0..rng.between(1, 2) {
      word = Word.all[rng.below(6)]
      number = if word is :turn { rng.between(3, 12) } else { [0, 0, 1, 11, 39, 40][rng.below(6)] }
      tests.push(Test { word, comparison: Comparison.all[rng.below(3)], number })
    }

    amount = [1, 39, 40, rng.between(1, 40)][rng.below(4)]
    actions: [Action; 4] = [:wait, :feint(amount), :send(amount), :send(40)]
    rules.push(Rule { action: actions[rng.below(4)], tests })
  }

  // Half of them send scouts when no other rule holds, and so have losses and survivors to go on.
  if rng.chance(0.5) { rules.push(Rule { action: :send(rng.between(1, 6)) }) }
  Entrant { name, motto: "trust us", rules }
}

// Counting from 0, it has its cue in turn 3 and loses its nerve in turn 9, which README.md would
// call turns 4 and 10. It sends 4 scouts at a time.
pub fn built_in(strategy: Strategy) -> Player {
  :built_in(BuiltIn { strategy, cue: 3, nerve: 9, party: 4 })
}

pub fn match_between(left: Player, right: Player, appetite: Appetite = 20, seed: Int = 0) -> Match {
  var rng = random.new(seed)
  standoff.play(Pair { left, right }, appetite, edit rng)
}

pub fn match_of(left: Strategy, right: Strategy, appetite: Appetite = 20) -> Match {
  match_between(built_in(left), built_in(right), appetite)
}

pub fn brood_after(eaten: Count, safe: Count) -> Brood {
  var own = Brood()
  own.emerge(eaten + safe)
  for _ in 0..eaten { own.lose_one() }
  for _ in 0..safe { own.perch_one() }
  own
}

// The rules are as in a file, with semicolons for line ends.
pub fn enter(name: Str, rules: Str = "") -> Entrant {
  file = "brood {name}: trust us\n{rules.replace(";", "\n")}"
  brood_file.parse(file)[0] catch refusal { panic("{refusal}") }
}

pub type RuleSets = List<Rules> where it.size <= 8

// They're named A, AA, AAA and so on.
pub fn enter_all(sets: RuleSets) -> List<Entrant> {
  List.filled_by(sets.size, at => Entrant {
    name: "A".repeat(at + 1),
    motto: "go",
    rules: sets[at],
  })
}
