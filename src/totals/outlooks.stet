// What each person may add to a total.
part of totals

// Whether a source counts for someone, and the range of their answer to it.
pub data Entry { counts: Verdict, range: Range }

// One way that things may be for a person: an entry for each source, and what those add up to.
pub data Case { entries: List<Entry>, contribution: Span }

// If just one answer leaves open which sources count, `deciding` is its question, and there's a
// case for each piece of it. Otherwise there's one case, whose sources are judged one by one.
pub data Outlook { deciding: Text?, cases: List<Case> }

// `each` has none for someone who doesn't belong. `common` is the split that everyone has, if one
// answer about the household is all that leaves open which sources count. Everyone then has a case
// for each of its pieces.
pub data Outlooks { each: List<Outlook?>, common: Split? }

pub fn Total.outlooks(self, household: Household, answers: Answers) -> Outlooks {
  claim result.each.size == household.belongs.size
  claim every at, found in result.each {
    if found is some(outlook) {
      @is_outlook(outlook, answers, at + 1)
    } else {
      household.belongs[at] is :no
    }
  }

  claim every truth: Truth {
    if truth.fits(answers) { @are_outlooks(result, household, truth) }
  }

  claim every truth: Truth {
    every end: End {
      if household.is_for(answers)
          and @knows_what_counts(household.rule, answers)
          and @is_at(end, truth, answers) {
        @are_at(end, result, truth)
      }
    }
  }

  everyone = List.filled_by(household.belongs.size, at => {
    if household.belongs[at] is :no { none } else { some(@entries(answers, at + 1)) }
  })

  common = @common_split(everyone, answers)
  var each = List<Outlook?>()
  for at, found in take everyone {
    invariant each.size == at
    invariant every done, made in each {
      if made is some(outlook) {
        @is_outlook(outlook, answers, done + 1)
          and if common is some(split) {
            @follows(outlook, split, answers, done + 1)
          } else {
            @has_ends(outlook, answers, done + 1)
          }
      } else {
        household.belongs[done] is :no
      }
    }

    each.push(
      if take found is some(entries) {
        some(@outlook(entries, common, answers, at + 1))
      } else {
        none
      }
    )
  }

  Outlooks { each, common }
}

fn Total.entries(self, answers: Answers, person: Int) -> List<Entry> {
  claim @are_entries(result, answers, person)

  @of.map(source => Entry {
    counts: source.who.verdict(answers, person),
    range: answers.range(answers.topic(source.question, person)),
  })
}

// Returns none unless one answer about the household is all that leaves open which sources count.
fn Total.common_split(self, everyone: [List<Entry>?], answers: Answers) -> Split? {
  claim if result is some(split) {
    split.covers(answers, applicant)
      and not answers.personal.has(split.question)
      and any found in everyone {
        found is some(entries) and any entry in entries { entry.counts is :open }
      }
  }

  var open = OpenChecks()
  for at, found in everyone {
    invariant open.is_empty() or any earlier in everyone {
      earlier is some(entries) and any entry in entries { entry.counts is :open }
    }

    @add_open_checks(edit open, found else continue, answers, at + 1)
    if not open.may_be_common(answers) { return none }
  }

  open.split(answers, applicant)
}

fn Total.outlook(
  self,
  take entries: List<Entry>,
  common: Split?,
  answers: Answers,
  person: Int,
) -> Outlook {
  proved require @are_entries(entries, answers, person)
  proved require if common is some(split) { split.covers(answers, person) }
  claim @is_outlook(result, answers, person)
  claim if common is some(split) {
    @follows(result, split, answers, person)
  } else {
    @has_ends(result, answers, person)
  }

  if common is some(split) { return @by_piece(split, entries, answers, person) }
  split = @own_split(entries, answers, person)
    else return Outlook { deciding: none, cases: [@case(entries)] }
  @by_piece(split, entries, answers, person)
}

fn Total.by_piece(self, split: Split, entries: [Entry], answers: Answers, person: Int) -> Outlook {
  proved require @are_entries(entries, answers, person)
  claim @follows(result, split, answers, person)

  cases = split.pieces.map(piece => @case_if(split.question, piece, entries, answers, person))
  Outlook { deciding: split.question, cases }
}

// Returns none unless just one answer leaves open which sources count.
fn Total.own_split(self, entries: [Entry], answers: Answers, person: Int) -> Split? {
  claim if result is some(split) {
    split.covers(answers, person) and any entry in entries { entry.counts is :open }
  }

  if entries.all(entry => entry.counts is not :open) { return none }

  var open = OpenChecks()
  @add_open_checks(edit open, entries, answers, person)
  open.split(answers, person)
}

fn Total.add_open_checks(
  self,
  edit open: OpenChecks,
  entries: [Entry],
  answers: Answers,
  person: Int,
) {
  from self
  claim open.is_empty() == (old open).is_empty() or any entry in entries { entry.counts is :open }

  for at, source in @of {
    if entries[at].counts is :open and source.span(entries[at]).high > 0 {
      open.add(source.who, answers, person)
    }
  }
}

// What becomes of these entries if the answer to a question is `piece`.
fn Total.case_if(
  self,
  question: Str,
  piece: Value,
  entries: [Entry],
  answers: Answers,
  person: Int,
) -> Case {
  claim every truth: Truth {
    if truth.fits(answers)
        and @has_entries(entries, truth, person)
        and truth.bears_out(truth.topic(question, person), piece) {
      @describes(result, truth, person)
    }
  }

  @case(List.filled_by(@of.size, at => {
    (source, entry) = (@of[at], entries[at])
    Entry {
      counts: if entry.counts is :open {
        source.who.verdict_if(question, piece, answers, person)
      } else {
        entry.counts
      },
      range: if source.question == question and piece is :number(range) {
        range
      } else {
        entry.range
      },
    }
  }))
}

fn Total.case(self, take entries: List<Entry>) -> Case {
  claim every truth: Truth {
    every person: Int {
      if @has_entries(old entries, truth, person) { @describes(result, truth, person) }
    }
  }

  claim every truth: Truth {
    every person: Int {
      every end: End {
        if @has_entries_at(end, old entries, truth, person) {
          result.contribution.at(end) == @amount_of(@of.size, truth, person)
        }
      }
    }
  }

  var contribution = Span {}
  for done, source in @of {
    invariant every truth: Truth {
      every person: Int {
        if @has_entries(entries, truth, person) {
          contribution.low <= @amount_of(done, truth, person) <= contribution.high
        }
      }
    }

    invariant every truth: Truth {
      every person: Int {
        every end: End {
          if @has_entries_at(end, entries, truth, person) {
            contribution.at(end) == @amount_of(done, truth, person)
          }
        }
      }
    }

    contribution = contribution.plus(source.span(entries[done]))
  }

  Case { entries, contribution }
}

// From the least to the most that the person adds in any case.
pub fn Outlook.contribution(self) -> Span {
  claim @has_contribution(result)

  var contribution = @cases[0].contribution
  for case in @cases { contribution = contribution.around(case.contribution) }

  contribution
}

// What each person adds to the total, if they're a member.
pub fn contributions_in(outlooks: [Outlook?]) -> List<Span> {
  claim result.size == outlooks.size
  claim every at, found in outlooks {
    if found is some(outlook) { outlook.has_contribution(result[at]) }
  }

  outlooks.map(outlook => outlook?.contribution() else Span {})
}

// Whether the source at this position adds nothing, in every case.
pub fn Total.never_adds(self, at: Int, outlook: Outlook) -> Bool {
  claim every truth: Truth {
    every person: Int {
      if result and any case in outlook.cases { @describes(case, truth, person) } {
        @amount_of(at + 1, truth, person) == @amount_of(at, truth, person)
      }
    }
  }

  outlook.cases.all(case => @of[at].span(case.entries[at]).high == 0)
}

pub fn Source.span(self, entry: Entry) -> Span {
  claim every truth: Truth {
    every person: Int {
      if @has_entry(entry, truth, person) { result.low <= @amount(truth, person) <= result.high }
    }
  }

  Span {
    low: if entry.counts is :yes { @counted(entry.range.min) } else { 0 },
    high: if entry.counts is :no { 0 } else { @counted(entry.range.max) },
  }
}
