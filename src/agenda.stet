// The questions that have been moved, and the conflicts of interest that have been declared.
import ./console { Event, Question, QuestionNumber, Record }
import ./history
import ./rules { Member, MemberIndex, holder }

pub type Agenda {
  pub readonly questions: List<Question> = [],  // in the order that they were moved
  numbers: Set<QuestionNumber> = Set(),
  conflicts: Map<QuestionNumber, Set<MemberIndex>> = Map(),
}
  claim every number: QuestionNumber {
    @numbers.has(number) == any question in @questions { question.number == number }
  }

// Says that this is the agenda as these records leave it.
pub spec fn Agenda.follows(self, records: [Record], members: [Member]) -> Bool {
  @questions == history.questions(records) and every number: QuestionNumber {
    every member: MemberIndex {
      @declared_on(number).has(member) == history.has_declared(records, members, member, number)
    }
  }
}

pub fn Agenda.new() -> Agenda { Agenda {} }

pub fn Agenda.has(self, number: QuestionNumber) -> Bool { @numbers.has(number) }

pub fn Agenda.question(self, number: QuestionNumber) -> read Question? {
  @questions.last_where(question => question.number == number)
}

pub fn Agenda.apply(edit self, event: Event, members: [Member]) {
  claim every records: List<Record> {
    if records.last() is some(last)
        and last.event == event
        and (old self).follows(records[..records.size - 1], members) {
      @follows(records, members)
    }
  }

  if event is :moved(question) {
    @questions.push(question)
    @numbers.add(question.number)
  }

  if event is :conflict_declared(card, number) and holder(members, card) is some(member) {
    @conflicts.get_or_insert(number, Set()).add(member)
  }
}

// Returns the members who have a conflict on this question, or on one that it amends at any remove.
pub fn Agenda.recused_from(self, number: QuestionNumber) -> Set<MemberIndex> {
  claim every member: MemberIndex {
    result.has(member)
      == (@declared_on(number).has(member)
        or any amended in history.what_it_amends(@questions, number) {
          @declared_on(amended).has(member)
        })
  }

  var recused = @declared_on(number)
  for amended in @what_it_amends(number) { recused.add_all(@declared_on(amended)) }
  recused
}

// A question is moved before its amendments, so one pass backward finds the whole chain.
fn Agenda.what_it_amends(self, number: QuestionNumber) -> List<QuestionNumber> {
  claim result == history.what_it_amends(@questions, number)

  var chain = List<QuestionNumber>(), reached = number
  for at, question in reverse @questions {
    invariant chain + history.what_it_amends(@questions[..at], reached)
      == history.what_it_amends(@questions, number)

    if question.number != reached { continue }
    reached = question.amends else return chain
    chain.push(reached)
  }

  chain
}

fn Agenda.declared_on(self, number: QuestionNumber) -> Set<MemberIndex> {
  @conflicts.get(number) else Set()
}
