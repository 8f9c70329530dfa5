// Totals in which one answer says which sources count. These tests try every value that a person's
// answers allow, to find the least and the most that they could really add.
import ./answers { Answer, Answers, Range, Topic }
import ./dice { Dice, exact_answers }
import ./families { Family, family_questions, in_words, number, options_of }
import ./households { Household }
import ./questions { Id }
import ./reasons
import ./totals { Source, Span, Total }
import ./rules { Rule }

// No limit that's drawn is over 5 years or cents, so this stands for all the numbers above that.
const beyond = 6

fn Dice.source_by(edit self, question: Id) -> Source {
  Source {
    question: @pick<Id>(["wages", "pension"]),
    who: if @one_in(6) { rules.everyone } else { @rule_on(question) },
    times: @roll(1, 2),
    disregard: number(@roll(0, 3)),
    percent: @pick([33, 50, 100]),
  }
}

// Gives an exact, rough or unknown answer, or none, and returns the facts that it leaves possible.
fn Dice.leave_open(edit self, edit answers: Answers, topic: Topic) -> List<Int> {
  _ = answers.given.swap_remove(topic)
  is_given = not @one_in(3)
  if not is_given and @one_in(2) { answers.given[topic] = Answer { value: :unknown } }

  if options_of(topic.question) is some(options) {
    sure = @roll(0, options.size - 1)
    facts =
      List.filled_by(options.size, at => at).filter(at => at == sure or not is_given or @one_in(2))
    if is_given {
      answers.given[topic] = Answer { value: :one_of(facts.map(at => options[at])) }
    }

    return facts
  }

  step = if family_questions[topic.question].kind is :money { 1 } else { 100 }
  low = if is_given { @roll(0, beyond) } else { 0 }
  high = if is_given { @roll(low, beyond) } else { beyond }
  var facts = List.filled_by(high - low + 1, at => step * (low + at))
  if high == beyond { facts.push(Range {}.max.units) }

  range = Range { min: number(facts[0]), max: number(facts[facts.size - 1]) }
  if is_given { answers.given[topic] = Answer { value: :number(range) } }
  facts
}

// What the applicant adds in each family that these gaps allow.
fn all_sums(take family: Family, total: Total, gaps: [(Topic, List<Int>)]) -> List<Int> {
  (topic, facts) = gaps.first() else return [family.sum(total, [1])]
  facts.flat_map(fact => {
    family.set(topic, fact)
    all_sums(family, total, gaps[1..])
  })
}

test "a person adds from the least to the most that they really could" (seed: u64) {
  var dice = Dice(seed)
  for deciding in ["age", "relation", "shares_meals", "home", "wages"] {
    var family = dice.family()
    family.people.truncate(1)
    family.set(Topic { question: "people" }, 100)
    total = Total {
      of: List.filled_by(dice.roll(1, 4), _ => dice.source_by(deciding)),
      at_most: [0],
    }

    var answers = exact_answers(family)
    gaps = Set.of([deciding, "wages", "pension"]).map(question => {
      topic = answers.topic(question, 1)
      (topic, dice.leave_open(edit answers, topic))
    })

    sums = all_sums(family, total, gaps).sorted()
    truly = Span { low: sums[0], high: sums[sums.size - 1] }
    household = Household.of(rules.everyone, answers)
    expect totals.contributions_in(total.outlooks(household, answers).each) == [truly]

    is_unbounded = truly.high > Range {}.max.units
    expect reasons.explain(:total(total), household, answers).contains("at least") == is_unbounded
  }
}

// The least and the most that the whole family could have, if it has this many people.
fn span_at(
  size: Int,
  take family: Family,
  total: Total,
  deciding: (Topic, List<Int>),
  answers: Answers,
) -> Span {
  var sums = List<Int>()
  for fact in deciding.1 {
    family.set(deciding.0, fact)
    if deciding.0.question == "people" and family.size() != size { continue }

    // An amount adds the least at the bottom of its range, and the most at the top.
    for is_top in [false, true] {
      for at in 0..size {
        for question in ["wages", "pension"] {
          range = answers.range(answers.topic(question, at + 1))
          family.people[at][question] = if is_top { range.max.units } else { range.min.units }
        }
      }

      sums.push(family.sum(total, List.filled_by(size, at => at + 1)))
    }
  }

  sums.sort()
  Span { low: sums[0], high: sums[sums.size - 1] }
}

test "a household's total is from the least to the most that it really could be" (seed: u64) {
  var dice = Dice(seed)
  for deciding in ["home", "resident", "people"] {
    family = dice.family()
    most = family.size()
    fewest = dice.roll(1, most)

    // Ages are exact, so they only make each person's sources depend on it in their own way.
    sources = List.filled_by(dice.roll(1, 4), _ => {
      source = dice.source_by(deciding)
      parts = [source.who, dice.rule_on("age")]
      Source { ..source, who: dice.pick<Rule>([source.who, :all_of(parts), :any_of(parts)]) }
    })

    var answers = exact_answers(family)
    for person in 1..=most {
      for question in ["wages", "pension"] {
        _ = dice.leave_open(edit answers, answers.topic(question, person))
      }
    }

    topic = Topic { question: deciding }
    facts = if deciding == "people" {
      List.filled_by(most - fewest + 1, at => 100 * (fewest + at))
    } else {
      dice.leave_open(edit answers, topic)
    }

    people = Range { min: number(100 * fewest), max: number(100 * most) }
    answers.given[Topic { question: "people" }].value = :number(people)

    total = Total { of: sources, at_most: [0] }
    text = reasons.explain(:total(total), Household.of(rules.everyone, answers), answers)
    for size in [fewest, most] {
      truly = span_at(size, family, total, (topic, facts), answers)
      figures = in_words(truly.low, truly.high, per_unit: 10_000)
      expect text.contains("For a household of {size}, the total is {figures} and")
    }
  }
}
