// Whole interviews of random families about random programs, against the plain model.
import json
import ./answers { Answer, Answers, Range, Topic }
import ./dice { Dice, exact_answers, exact_reply, hear }
import ./families { Family, family_questions, nothing_said, number }
import ./doubts
import ./interviewer { Choice }
import ./programs { Program }
import ./replies { Reply }
import ./samples { needing }

// Replies truthfully, and roughly at first. A vague visitor sometimes can't say, or can't say more.
fn Dice.reply(edit self, family: Family, topic: Topic, is_repeat: Bool, is_vague: Bool) -> Reply {
  if is_vague and @one_in(4) {
    return if is_repeat { :cant_narrow } else { :dont_know }
  }

  if is_repeat { exact_reply(family, topic) } else { @rough_reply(family, topic) }
}

test "no verdict is ever wrong, and a visitor who can answer gets one for every program" (
  seed: u64,
  is_vague: Bool,
) {
  var dice = Dice(seed), answers = nothing_said(), asked = Map<Topic, Int>()
  (family, programs) = (dice.family(), List.filled_by(3, _ => dice.program()))

  while interviewer.choose(programs, answers) is some(choice) {
    topic = choice.topic
    expect not choice.programs.is_empty()
    expect choice.programs.all(at => programs[at].status(answers) is :undecided)

    earlier = answers.given.get(topic)
    asked.increment(topic)
    expect asked[topic] <= 2
    if earlier is some(answer) {
      expect match answer.value {
        :number(range) => range.min < range.max
        :one_of(options) => options.size > 1
        :unknown => false
      }
    }

    reply = dice.reply(family, topic, earlier is not none, is_vague)
    answers.given[topic] = reply.to_answer(family_questions[topic.question].kind, earlier)
    for program in programs {
      status = program.status(answers)
      expect status is :undecided or status == family.status(program)
    }
  }

  expect is_vague or programs.all(program => program.status(answers) == family.status(program))
}

test "not knowing when asked to be more precise changes no verdict, and isn't asked again" (
  seed: u64,
) {
  var dice = Dice(seed), answers = nothing_said(), given_up = Set<Topic>()
  (family, programs) = (dice.family(), List.filled_by(6, _ => dice.program()))

  while interviewer.choose(programs, answers) is some(Choice { topic, .. }) {
    joined = interviewer.choose_together(programs, answers) else panic("both ways end together")
    expect not given_up.has(topic) and not given_up.has(joined.topic)

    earlier = answers.given.get(topic)
    if earlier is none {
      hear(edit answers, topic, dice.rough_reply(family, topic))
      continue
    }

    before = programs.map(program => program.status(answers))
    answers.given[topic] = Reply.dont_know.to_answer(family_questions[topic.question].kind, earlier)
    expect programs.map(program => program.status(answers)) == before
    given_up.add(topic)
  }
}

// Gives one end that's inside an earlier range, as a client would send it. Returns false if there's
// no room for one.
fn Dice.narrow(edit self, edit answers: Answers, topic: Topic) -> Bool {
  (earlier, kind) = (copy answers.given[topic], family_questions[topic.question].kind)
  :number(range) = earlier.value else return false
  step = if kind is :money { 1 } else { 100 }
  (low, high) = (range.min.units / step, min(range.max.units, range.min.units + 800) / step)
  if high - low < 2 { return false }

  (end, figure) = (@pick<Text>(["min", "max"]), number(step * @roll(low + 1, high - 1)))
  reply = json.decode<Reply>("\{\"range\":\{\"{end}\":{figure.text()}}}")
  answers.given[topic] = reply.to_answer(kind, earlier)

  narrowed = Range {
    min: if end == "min" { figure } else { range.min },
    max: if end == "max" { figure } else { range.max },
  }

  expect answers.given[topic] == Answer { value: :number(narrowed) }
  true
}

// Narrows random answers, and expects each program that's decided to stay as it is.
fn Dice.keep_narrowing(edit self, programs: [Program], take answers: Answers) {
  var before = programs.map(program => program.status(answers))
  for _ in 0..40 {
    if not @narrow(edit answers, @pick(answers.given.keys())) { continue }
    after = programs.map(program => program.status(answers))
    for at, status in before { expect status is :undecided or after[at] == status }
    before = after
  }
}

// Every answer about the family is a true one, and about half are rough.
fn Dice.rough_answers(edit self, family: Family) -> Answers {
  var answers = exact_answers(family)
  for topic in answers.given.keys() {
    if @one_in(2) { hear(edit answers, topic, @rough_reply(family, topic)) }
  }

  answers
}

test "narrowing a range by one end never loses a likely match, or any other verdict" (seed: u64) {
  var dice = Dice(seed)
  (family, programs) = (dice.family(), List.filled_by(6, _ => dice.program()))
  dice.keep_narrowing(programs, dice.rough_answers(family))
}

// Narrowing may close a source, and so change which answers leave the total open.
test "narrowing loses no verdict where a household's answer says which sources count" (seed: u64) {
  var dice = Dice(seed)
  for deciding in ["home", "people"] {
    programs = List.filled_by(6, _ => {
      var total = dice.total()
      for edit source in total.of {
        if not dice.one_in(4) { source.who = dice.rule_on(deciding) }
      }

      household = if dice.one_in(2) { dice.who() } else { dice.rule_on(deciding) }
      Program { ..needing([:total(total)]), household }
    })

    dice.keep_narrowing(programs, dice.rough_answers(dice.family()))
  }
}

// The joined prompt as README.md words it, worked out afresh for each single one.
fn plain_joined_prompt(programs: [Program], answers: Answers) -> Choice? {
  bearing = programs.map(program => doubts.of_program(program, answers))
  singles = bearing.flat_map(topics => topics.filter(topic => not answers.is_final(topic)))
  prompts = singles.map(topic => {
    is_joined = answers.personal.has(topic.question) and not answers.given.has(topic)
    people = List.filled_by(30, at => at + 1).filter(person => {
      part = Topic { question: topic.question, person }
      singles.has(part) and not answers.given.has(part)
    })

    parts = if is_joined { people.map(person => Topic { ..topic, person }) } else { [topic] }
    Choice {
      topic: if is_joined { Topic { question: topic.question } } else { topic },
      people: if is_joined { some(people) } else { none },
      programs: List
        .filled_by(programs.size, at => at)
        .filter(at => parts.any(part => bearing[at].has(part))),
    }
  })

  most = try prompts.map(prompt => prompt.programs.size).max()
  tied = prompts.filter(prompt => prompt.programs.size == most)
  tied.first_where(prompt => not answers.given.has(prompt.topic)) else tied[0]
}

test "joined prompts are as a plain model has them, and end when single ones do" (
  seed: u64,
  is_vague: Bool,
) {
  var dice = Dice(seed), answers = nothing_said()
  (family, programs) = (dice.family(), List.filled_by(4, _ => dice.program()))

  loop {
    found = interviewer.choose_together(programs, answers)
    expect found == plain_joined_prompt(programs, answers)
    expect (found is none) == (interviewer.choose(programs, answers) is none)

    // The visitor may answer for only some of those who are listed.
    Choice { topic: asked, people, .. } = found else break
    parts = people?.map(person => Topic { ..asked, person }) else [asked]
    for topic in parts.filter(part => part == parts.last() or not dice.one_in(4)) {
      earlier = answers.given.get(topic)
      reply = dice.reply(family, topic, earlier is not none, is_vague)
      answers.given[topic] = reply.to_answer(family_questions[topic.question].kind, earlier)
    }
  }

  expect is_vague or programs.all(program => program.status(answers) == family.status(program))
}
