// The questions that have been moved, and the conflicts of interest that have been declared.
import ./console { Event, Question, QuestionNumber }
import ./rules { Member, MemberIndex, holder }

pub type Agenda {
  pub readonly questions: List<Question> = [],  // in the order that they were moved
  conflicts: Map<QuestionNumber, Set<MemberIndex>> = Map(),
}

pub fn Agenda.new() -> Agenda { Agenda {} }

pub fn Agenda.question(self, number: QuestionNumber) -> read Question? {
  @questions.last_where(question => question.number == number)
}

pub fn Agenda.apply(edit self, event: Event, members: [Member]) {
  if event is :moved(question) { @questions.push(question) }
  if event is :conflict_declared(card, number) and holder(members, card) is some(member) {
    @conflicts.get_or_insert(number, Set()).add(member)
  }
}

// Returns the members who have a conflict on this question, or on one that it amends at any remove.
pub fn Agenda.recused_from(self, number: QuestionNumber) -> Set<MemberIndex> {
  var recused = @declared_on(number), reached = number

  // A question is moved before its amendments, so one pass backward finds the whole chain.
  for question in reverse @questions {
    if question.number == reached and question.amends is some(amended) {
      recused.add_all(@declared_on(amended))
      reached = amended
    }
  }

  recused
}

fn Agenda.declared_on(self, number: QuestionNumber) -> Set<MemberIndex> {
  @conflicts.get(number) else Set()
}
