// An answer that says which sources count is idle if the total is the same whatever it is, as an
// age is when wages count in full for adults and children alike. It's then no reason to ask.
part of doubts

// Each person's idle answer, if they have one. Either the household's money adds up the same by it,
// or their own does.
fn idle_answers(
  total: Total,
  household: Household,
  outlooks: Outlooks,
  answers: Answers,
) -> List<Topic?> {
  proved require household.is_for(answers)
  proved require every truth: Truth {
    if truth.fits(answers) { total.are_outlooks(outlooks, household, truth) }
  }

  claim are_idle(result, total, household.rule, answers)

  if idle_for_household(total, household, outlooks, answers) is some(topic) {
    return List.filled(outlooks.each.size, some(topic))
  }

  List.filled_by(outlooks.each.size, at => {
    idle_for_person(total, try outlooks.each[at], answers, at + 1)
  })
}

// Whether each of these changes either nothing that its person adds, or not the result.
spec fn are_idle(idle: [Topic?], total: Total, household: Rule, answers: Answers) -> Bool {
  every twins: Twins {
    every at, topic in idle {
      if twins.fit(answers) and topic == twins.topic {
        total.holds(household, twins.one) == total.holds(household, twins.other)
          or total.amount_of(total.of.size, twins.one, at + 1)
            == total.amount_of(total.of.size, twins.other, at + 1)
      }
    }
  }
}

fn idle_for_person(total: Total, outlook: Outlook, answers: Answers, person: Int) -> Topic? {
  proved require total.is_outlook(outlook, answers, person)
  claim every twins: Twins {
    if twins.fit(answers) and result == twins.topic {
      total.amount_of(total.of.size, twins.one, person)
        == total.amount_of(total.of.size, twins.other, person)
    }
  }

  question = try outlook.deciding
  if total.counts_despite(question, outlook) { answers.topic(question, person) } else { none }
}

// Here one member's money may make up for another's. That's no help if the answer also changes who
// the members are, as the number of people does.
fn idle_for_household(
  total: Total,
  household: Household,
  outlooks: Outlooks,
  answers: Answers,
) -> Topic? {
  proved require household.is_for(answers)
  proved require every truth: Truth {
    if truth.fits(answers) { total.are_outlooks(outlooks, household, truth) }
  }

  claim every twins: Twins {
    if twins.fit(answers) and result == twins.topic {
      total.holds(household.rule, twins.one) == total.holds(household.rule, twins.other)
    }
  }

  split = try outlooks.common
  topic = Topic { question: split.question }
  if topic.is_headcount() or not total.adds_up_despite(split, household, outlooks.each) {
    return none
  }

  for at in 0..household.belongs.size {
    invariant every twins: Twins {
      if twins.fit(answers) and twins.topic == topic {
        every person in 1..=at {
          is_member(household.rule, twins.one, person)
            == is_member(household.rule, twins.other, person)
        }
      }
    }

    if of_membership(household, answers, at + 1).has(topic) { return none }
  }

  prove every twins: Twins {
    if twins.fit(answers) and twins.topic == topic {
      total.holds(household.rule, twins.one) == total.holds(household.rule, twins.other)
    }
  } by {
    prove household.allows(twins.one) and household.allows(twins.other)
    prove every person: Int { twins.differ_only_in(split.question, person) }
    prove any one in 0..split.pieces.size {
      any other in 0..split.pieces.size {
        total.are_apart_by(split.question, twins, one, other, household, outlooks.each)
      }
    }

    totals.holds_with_same_sum(total, household, twins.one, twins.other)
  }

  topic
}
