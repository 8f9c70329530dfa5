// Tells whether the one answer that says which sources count makes any difference to what they add.
part of totals

// What a case adds: a fixed sum, and the sources that still depend on a figure, whoever they're
// for.
data Formula { fixed: Int, sources: List<Source> }

spec fn Formula.amount(self, truth: Truth, person: Int) -> Int {
  @fixed + @sources.sum(source => source.amount(truth, person))
}

// Whether the person's money is counted in the same way, whatever their answer to this question is.
pub fn Total.counts_despite(self, question: Str, outlook: Outlook) -> Bool {
  claim every twins: Twins {
    every person: Int {
      if result
          and twins.differ_only_in(question, person)
          and (any case in outlook.cases { @describes(case, twins.one, person) })
          and any case in outlook.cases { @describes(case, twins.other, person) } {
        @amount_of(@of.size, twins.one, person) == @amount_of(@of.size, twins.other, person)
      }
    }
  }

  if outlook.cases.any(case => case.share != outlook.cases[0].share) { return false }
  first = @formula(outlook.cases[0]) else return false
  first.sources.all(source => source.question != question)
    and outlook.cases.all(case => @formula(case) == first)
}

// Returns none if it's open whether some money counts.
fn Total.formula(self, case: Case) -> Formula? {
  claim if result is some(formula) {
    every source in formula.sources { source.who == rules.everyone }
  }

  claim every truth: Truth {
    every person: Int {
      if result is some(formula) and @describes(case, truth, person) {
        formula.amount(truth, person) == @amount_of(@of.size, truth, person)
      }
    }
  }

  var fixed = 0, sources = List<Source>()
  for done, source in @of {
    span = source.span(case.entries[done])
    if span.low == span.high {
      fixed += span.low
    } else {
      if case.entries[done].counts is :open { return none }
      sources.push(Source { ..source, who: rules.everyone })
    }
  }

  sources.sort_by(source => (source.question[..], source.times, source.disregard, source.percent))
  Formula { fixed, sources }
}
