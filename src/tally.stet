// Counts a roll call, and decides it by the council's rules.
import ./console { Button, Question }
import ./rules { Base, Majority, Quorum, Rules }

// Where one member stood on one vote.
pub table Position | words: Str           | button: Button? | is_present: Bool | is_recused: Bool {
  yes              | "yes"                | :yes            | true             | false
  no               | "no"                 | :no             | true             | false
  abstain          | "abstain"            | :abstain        | true             | false
  not_voting       | "not voting"         | none            | true             | false
  recused          | "recused"            | none            | true             | true
  recused_absent   | "recused and absent" | none            | false            | true
  absent           | "absent"             | none            | false            | false
}

// One position for each member, in the order of the rules' list, so nobody can count twice.
pub type RollCall = List<Position>

pub type Outcome = carried | lost | no_quorum

// How many there were, out of how many, and how many it takes.
pub data Count { reached: Size, of: Size, needed: Int }

pub data Tally { quorum: Count, majority: Count, outcome: Outcome }

// Decides a roll call by the council's quorum, and its majority for this kind of question.
pub fn for_question(roll_call: [Position], question: Question, council: Rules) -> Tally {
  decide(roll_call, council.quorum, council.majority_for(question))
}

pub fn decide(roll_call: [Position], quorum: Quorum, majority: Majority) -> Tally {
  spec ayes = roll_call.count(position => position is :yes)
  spec noes = roll_call.count(position => position is :no)
  spec others = roll_call.count(position => position is :abstain | :not_voting)
  spec recused_here = roll_call.count(position => position is :recused)
  spec recused_away = roll_call.count(position => position is :recused_absent)
  spec attending = ayes + noes + others + if quorum.counts_recused { recused_here } else { 0 }
  spec has_quorum = quorum.needs.is_met(attending, roll_call.size)
  spec base = match majority.of {
    :votes_cast => ayes + noes
    :present => ayes + noes + others
    :eligible_members => roll_call.size - recused_here - recused_away
    :all_members => roll_call.size
  }

  claim result.quorum.reached == attending and result.quorum.of == roll_call.size
  claim result.majority.reached == ayes and result.majority.of == base
  claim (result.outcome is :no_quorum) == not has_quorum
  claim (result.outcome is :carried)
    == (has_quorum and ayes > 0 and majority.needs.is_met(ayes, base))

  // Each `needed` is the smallest count that would do.
  claim every count: Int {
    (count >= result.quorum.needed) == quorum.needs.is_met(count, roll_call.size)
  }

  claim every count: Int {
    (count >= result.majority.needed) == (count > 0 and majority.needs.is_met(count, base))
  }

  // It never takes more people than there are, unless there are none.
  claim result.quorum.needed <= max(roll_call.size, 1) and result.majority.needed <= max(base, 1)

  // If the rules ask for half or more, the smaller side never wins, whatever the share is of.
  claim if result.outcome is :carried
      and 2 * majority.needs.numerator >= majority.needs.denominator {
    ayes >= noes and (ayes > noes or majority.needs.bound is :at_least)
  }

  attendance = Count {
    reached: roll_call.count(position => makes_quorum(position, quorum)),
    of: roll_call.size,
    needed: quorum.needs.fewest(roll_call.size),
  }

  // No votes at all would be "at least 2/3" of no votes cast, so it always takes one.
  total = roll_call.count(position => is_in_base(position, majority.of))
  support = Count {
    reached: roll_call.count(position => position is :yes),
    of: total,
    needed: max(majority.needs.fewest(total), 1),
  }

  outcome = outcome_of(attendance.is_enough(), support.is_enough())
  Tally { quorum: attendance, majority: support, outcome }
}

fn Count.is_enough(self) -> Bool { @reached >= @needed }

table outcome_of(has_quorum: Bool, has_majority: Bool) -> Outcome {
  false | _     => :no_quorum
  true  | false => :lost
  true  | true  => :carried
}

fn makes_quorum(position: Position, quorum: Quorum) -> Bool {
  position.is_present and (quorum.counts_recused or not position.is_recused)
}

fn is_in_base(position: Position, base: Base) -> Bool {
  match base {
    :votes_cast => position is :yes | :no
    :present => position.is_present and not position.is_recused
    :eligible_members => not position.is_recused
    :all_members => true
  }
}
