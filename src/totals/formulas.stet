// Tells whether the one answer that says which sources count makes any difference to what they add.
// doubts/idle_answers.stet uses this to leave that answer unasked.
part of totals

// What a case adds: a fixed sum, and the sources that still depend on a figure, whoever they're
// for.
data Formula { fixed: Int, sources: List<Source> }

spec fn Formula.amount(self, truth: Truth, person: Int) -> Int {
  @fixed + @sources.sum(source => source.amount(truth, person))
}

// Whether the person's money is counted in the same way, whatever their answer to this question is.
pub fn Total.counts_despite(self, question: Str, outlook: Outlook) -> Bool {
  claim every twins: Twins {
    every person: Int {
      if result
          and twins.differ_only_in(question, person)
          and (any case in outlook.cases { @describes(case, twins.one, person) })
          and any case in outlook.cases { @describes(case, twins.other, person) } {
        @amount_of(@of.size, twins.one, person) == @amount_of(@of.size, twins.other, person)
      }
    }
  }

  if outlook.cases.any(case => case.contribution != outlook.cases[0].contribution) { return false }
  sums = @fixed_sums(question, outlook) else return false
  sums.all(sum => sum == sums[0])
}

// The same for all the members together, where one's fixed sum may make up for another's.
pub fn Total.adds_up_despite(
  self,
  split: Split,
  household: Household,
  outlooks: [Outlook?],
) -> Bool {
  claim every twins: Twins {
    every one in 0..split.pieces.size {
      every other in 0..split.pieces.size {
        if result and @are_apart_by(split.question, twins, one, other, household, outlooks) {
          @among_first(outlooks.size, household.rule, twins.one)
            == @among_first(outlooks.size, household.rule, twins.other)
        }
      }
    }
  }

  var fixed = List.filled(split.pieces.size, 0)
  for done, found in outlooks {
    invariant fixed.size == split.pieces.size
    invariant every twins: Twins {
      every one in 0..fixed.size {
        every other in 0..fixed.size {
          if @are_apart_by(split.question, twins, one, other, household, outlooks) {
            @among_first(done, household.rule, twins.one) - fixed[one]
              == @among_first(done, household.rule, twins.other) - fixed[other]
          }
        }
      }
    }

    sums = @fixed_sums(split.question, found else continue) else return false
    if household.has(done + 1) is :yes {
      fixed = List.filled_by(fixed.size, at => fixed[at] + sums[at])
    } else if sums.any(sum => sum != sums[0]) {
      return false
    }
  }

  fixed.all(sum => sum == fixed[0])
}

// Each case's fixed sum, or none if the answer to this question changes more than that.
fn Total.fixed_sums(self, question: Str, outlook: Outlook) -> List<Int>? {
  claim if result is some(sums) { sums.size == outlook.cases.size }
  claim every twins: Twins {
    every person: Int {
      every one, first in outlook.cases {
        every other, second in outlook.cases {
          if result is some(sums)
              and twins.differ_only_in(question, person)
              and @describes(first, twins.one, person)
              and @describes(second, twins.other, person) {
            @amount_of(@of.size, twins.one, person) - sums[one]
              == @amount_of(@of.size, twins.other, person) - sums[other]
          }
        }
      }
    }
  }

  sources = (try @formula(outlook.cases[0])).sources
  if sources.any(source => source.question == question) { return none }

  var sums = List<Int>()
  for done, case in outlook.cases {
    invariant sums.size == done
    invariant every truth: Truth {
      every person: Int {
        every at, sum in sums {
          if @describes(outlook.cases[at], truth, person) {
            @amount_of(@of.size, truth, person)
              == sum + sources.sum(source => source.amount(truth, person))
          }
        }
      }
    }

    formula = try @formula(case)
    if formula.sources != sources { return none }
    sums.push(formula.fixed)
  }

  sums
}

// Returns none if it's open whether some money counts.
fn Total.formula(self, case: Case) -> Formula? {
  claim if result is some(formula) {
    every source in formula.sources { source.who == rules.everyone }
  }

  claim every truth: Truth {
    every person: Int {
      if result is some(formula) and @describes(case, truth, person) {
        formula.amount(truth, person) == @amount_of(@of.size, truth, person)
      }
    }
  }

  var fixed = 0, sources = List<Source>()
  for done, source in @of {
    span = source.span(case.entries[done])
    if span.low == span.high {
      fixed += span.low
    } else {
      if case.entries[done].counts is :open { return none }
      sources.push(Source { ..source, who: rules.everyone })
    }
  }

  sources.sort_by(source => (source.question[..], source.times, source.disregard, source.percent))
  Formula { fixed, sources }
}
