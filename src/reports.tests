// Reports on random families and programs, against the plain model.
import ./answers { Range }
import ./dice { Dice, exact_answers, hear }
import ./families { Family, checks_in, in_words, limit_for, meets, number }
import ./programs { Document, Test }
import ./rules { Rule }
import ./samples { food_aid, needing }
import ./totals { Total }

data Case { family: Family, programs: Map<Text, Program>, answers: Answers, is_exact: Bool }

fn Case.draw(seed: u64, is_exact: Bool) -> Case {
  var dice = Dice(seed)
  family = dice.family()
  programs = Map.of_pairs(List.filled_by(4, at => {
    ("p{at}", Program { ..dice.program(), name: "Aid {at}" })
  }))

  answers = if is_exact { exact_answers(family) } else { dice.patchy_answers(family) }
  Case { family, programs, answers, is_exact }
}

// One means test, for a family that has said everything but who shares its meals.
fn Case.with_lodgers(edit dice: Dice) -> Case {
  family = dice.family()
  var answers = exact_answers(family)
  answers.given.retain((topic, _) => topic.question != "shares_meals")
  program = Program { ..needing([:total(dice.total())]), household: food_aid().household }
  Case { family, programs: Map.of_pairs([("p0", program)]), answers, is_exact: false }
}

fn Case.report(self) -> Report { Report.of(@programs, @answers) }

fn Report.screenings(self) -> List<Screening> { @likely + @undecided + @ruled_out }

fn Case.known(self, people: [Int]) -> List<Int> {
  fewest = max(@answers.range(Topic { question: "people" }).min.units / 100, 1)
  people.filter(person => person <= fewest)
}

fn Case.agrees(self, verdict: Verdict, fact: Bool) -> Bool {
  if verdict is :open { not @is_exact } else { (verdict is :yes) == fact }
}

test "each program is on one list, which its conditions and the truth bear out" (
  seed: u64,
  is_exact: Bool,
) {
  drawn = Case.draw(seed, is_exact)
  (report, family, programs) = (drawn.report(), drawn.family, drawn.programs)
  expect report.screenings().map(screening => screening.id).sorted() == programs.keys()
  expect report.screenings().all(screening => screening.name == programs[screening.id].name)

  for screening in report.likely {
    expect family.status(programs[screening.id]) == :likely
    expect screening.conditions.all(finding => finding.met is :yes)
    expect screening.to_find_out.is_empty()
  }

  for screening in report.ruled_out {
    expect family.status(programs[screening.id]) == :ruled_out
    expect screening.conditions.any(finding => finding.met is :no)
    expect screening.to_find_out.is_empty()
  }

  for screening in report.undecided {
    expect not is_exact and not screening.to_find_out.is_empty()
    expect screening.conditions.all(finding => finding.met is not :no)
    named = screening.to_find_out.filter_map(topic => topic.person)
    expect drawn.known(named) == named
  }

  open_counts = report.undecided.map(found => found.conditions.count(part => part.met is :open))
  expect open_counts.is_sorted() and not open_counts.has(0)
}

test "members truly belong, and nobody who belongs and is known is missing" (
  seed: u64,
  is_exact: Bool,
) {
  drawn = Case.draw(seed, is_exact)
  for Screening { id, members, possible_members, .. } in drawn.report().screenings() {
    truly = drawn.known(drawn.family.members(drawn.programs[id].household))
    expect members == truly.filter(person => not possible_members.has(person))
    expect drawn.known(possible_members) == possible_members
    expect not is_exact or possible_members.is_empty()
  }
}

test "each reason has a true verdict, and true figures" (seed: u64, is_exact: Bool) {
  check_reasons(Case.draw(seed, is_exact))
}

test "a total's figures explain its verdict when it isn't known who belongs" (seed: u64) {
  var dice = Dice(seed)
  for _ in 0..20 { check_reasons(Case.with_lodgers(edit dice)) }
}

test "a total of any size lacks an upper end just when an amount that counts does" (seed: u64) {
  var dice = Dice(seed), family = dice.family()
  (total, household) = (dice.total(), dice.who())
  for edit facts in family.people {
    for question in ["wages", "pension"] { facts[question] *= dice.pick([1, 10_000, 100_000_000]) }
  }

  // No rule that's drawn reads a pension, so it stays clear whose money counts.
  person = dice.roll(1, family.size())
  var answers = exact_answers(family)
  hear(edit answers, answers.topic("pension", person), :dont_know)
  counts = family.members(household).has(person) and total.of.any(source => {
    source.question == "pension" and meets(source.who, family.people[person - 1])
  })

  text = reasons.explain(:total(total), Household.of(household, answers), answers)
  expect text.contains("at least") == counts
}

fn check_reasons(drawn: Case) {
  for screening in drawn.report().screenings() {
    (program, family) = (drawn.programs[screening.id], drawn.family)
    members = family.members(program.household)
    expect screening.conditions.size == program.conditions.size
    for at, finding in screening.conditions {
      ways = program.conditions[at].any_of
      expect finding.text == program.conditions[at].text and finding.reasons.size == ways.size
      expect drawn.agrees(finding.met, ways.any(way => family.passes(way, members)))
      for index, reason in finding.reasons {
        expect drawn.agrees(reason.met, family.passes(ways[index], members))
        drawn.check_figures(reason, ways[index], members)
      }
    }
  }
}

fn Case.check_figures(self, reason: Reason, way: Test, members: [Int]) {
  Reason { met, text } = reason
  match way {
    :applicant(rule) => @check_rule(text, rule)
    :members(count) => {
      wanted = read_span(text_between(text, "Needs ", " in the household"))
      expect wanted.low == 10_000 * count.min and (wanted.high else 300_000) == 10_000 * count.max
      matching = members.count(person => meets(count.who, @family.people[person - 1]))
      @check_span(text_between(text, "The count is ", "."), 10_000 * matching)
    }
    :total(total) => {
      @check_total(text, total, members)
      expect met == verdict_by_figures(text)
    }
  }
}

// Every check is quoted with its limits, and every answer that's quoted is the applicant's.
fn Case.check_rule(self, text: Str, rule: Rule) {
  sentences = "{text} ".split_text(". The answer to ").map(part => part.trim_suffix(". "))
  for part in checks_in(rule) {
    expect sentences[0].contains(match part {
      :number(check) => "{check.question} {in_words(check.min.units, check.max.units)}"
      :choice(check) => "{check.question} {check.one_of.join(" or ")}"
      else => panic("a check has no parts")
    })
  }

  expect sentences.size > 1
  for sentence in sentences[1..] {
    (question, quoted) = sentence.cut_text(" is ")
    expect sentences[0].contains(question)
    expect quoted == match @answers.given.get(@answers.topic(question, 1))?.value {
      none => "not given yet"
      some(:unknown) => "not known"
      some(:number(range)) => in_words(range.min.units, range.max.units)
      some(:one_of(options)) => options.join(" or ")
    }
  }
}

// The true size is among those shown or between them, and each size has its own limit.
fn Case.check_total(self, text: Str, total: Total, members: [Int]) {
  var sizes = List<Int>()
  for sentence in "{text} ".split_text("For a household of ").list()[1..] {
    size = sentence.cut(',').0.to_int() else panic("a size is a number")
    sizes.push(size)
    expect read_figure(text_between(sentence, "the limit is ", ". ")) == limit_for(total, size)
    if size == members.size {
      @check_span(text_between(sentence, "the total is ", " and"), @family.sum(total, members))
    }
  }

  expect sizes[0] <= members.size <= sizes[sizes.size - 1]
  expect not @is_exact or sizes == [members.size]
}

// What an adviser would conclude from the totals and the limits in a reason.
fn verdict_by_figures(text: Str) -> Verdict {
  var may_pass = false, may_fail = false
  for sentence in "{text} ".split_text("For a household of ").list()[1..] {
    span = read_span(text_between(sentence, "the total is ", " and"))
    limit = read_figure(text_between(sentence, "the limit is ", ". "))
    if span.low <= limit { may_pass = true }
    if not (span.high is some(high) and high <= limit) { may_fail = true }
  }

  if may_pass and may_fail { :open } else if may_pass { :yes } else { :no }
}

fn Case.check_span(self, text: Str, truly: Int) {
  span = read_span(text)
  expect span.low <= truly <= (span.high else truly)
  expect not @is_exact or span == Figures { low: truly, high: truly }
}

fn text_between(text: Str, start: Str, end: Str) -> Text {
  rest = text.cut_text(start).1 else panic("the reason lacks a part")
  rest.cut_text(end).0
}

// These are in ten-thousandths.
data Figures { low: Int, high: Int? }

fn read_span(text: Str) -> Figures {
  if text.strip_prefix("at least ") is some(low) {
    return Figures { low: read_figure(low), high: none }
  }

  (low, high) = text.cut_text(" to ")
  Figures { low: read_figure(low), high: read_figure(high else low) }
}

fn read_figure(text: Str) -> Int {
  (whole, places) = text.cut('.')
  "{whole}{(places else "").pad_end(4, '0')}".to_int() else panic("a figure is a number")
}

// Returns none if the family doesn't need the document, or else whom it's for, if it's personal.
fn Case.need(self, program: Program, document: Document) -> List<Int>? {
  if not meets(document.when, @family.people[0]) { return none }
  who = document.for_each else return []
  people =
    @family.members(program.household).filter(person => meets(who, @family.people[person - 1]))
  if people.is_empty() { none } else { people }
}

fn plain_name(name: Str) -> Text { name.trim().lower_ascii() }

test "the list has each document that an open program needs, once, and no others" (
  seed: u64,
  is_exact: Bool,
) {
  drawn = Case.draw(seed, is_exact)
  report = drawn.report()
  items = Map.of(report.documents, item => (plain_name(item.name), item))
  expect items.size == report.documents.size
  expect report.documents.map(item => not item.is_certain).is_sorted()

  open = (report.likely + report.undecided).map(screening => screening.id)
  var needed = Map<Text, documents.Item>()
  for id, program in drawn.programs {
    for document in program.documents {
      people = drawn.need(program, document) else continue
      if not open.has(id) { continue }
      edit item =
        needed.get_or_insert(plain_name(document.name), documents.Item { name: document.name })
      if report.likely.any(screening => screening.id == id) { item.is_certain = true }
      if document.for_each is none { item.for_household = true }
      item.programs.push_unique(id)
      if drawn.known(people) != people { item.may_be_for_more = true }
      for person in drawn.known(people) { item.people.push_unique(person) }
      item.people.sort()
    }
  }

  for name, truly in needed {
    expect items.has(name)
    expect items[name].for_household or not truly.for_household
    expect items[name].may_be_for_more or not truly.may_be_for_more
    expect truly.programs.all(id => items[name].programs.has(id))
    expect truly.people.all(person => items[name].people.has(person))
  }

  for name, item in items {
    expect not item.is_certain or needed.get(name)?.is_certain == true
    expect not item.programs.is_empty() and drawn.known(item.people) == item.people
    for id in item.programs {
      expect open.has(id)
      expect drawn.programs[id].documents.any(document => plain_name(document.name) == name)
    }
  }

  if is_exact { expect items == needed }
}

// All is known of everyone who may live in the home, so no document is needed just in case.
test "a document may be for more just when someone who may live there would need it" (seed: u64) {
  var drawn = Case.draw(seed, is_exact: true), dice = Dice(seed)
  drawn.programs.retain((_, program) => not program.reads("people"))
  most = drawn.family.size()
  people = Range { min: dice.whole(1, most), max: number(100 * most) }
  drawn.answers.given[Topic { question: "people" }].value = :number(people)

  report = drawn.report()
  var for_more = Set<Text>()
  for screening in report.likely + report.undecided {
    program = drawn.programs[screening.id]
    for document in program.documents {
      needing_it = drawn.need(program, document) else continue
      if drawn.known(needing_it) != needing_it { for_more.add(plain_name(document.name)) }
    }
  }

  flagged = report.documents.filter(item => item.may_be_for_more)
  expect Set.of(flagged.map(item => plain_name(item.name))) == for_more
}
