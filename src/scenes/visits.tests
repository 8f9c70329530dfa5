// Random visits to the running server. The visitors answer, share, correct and withdraw, their
// homes grow and shrink, and an adviser changes the catalog. After each step, what the server says
// is compared with a plain sheet of the answers that should stand, and with the truth.
import json { Json }
import server/scenarios
import ../answers { Answer, Answers, Range, Topic, Value }
import ../dice { Dice, exact_reply }
import ../families { Family, family_questions, has_unlimited_count, nothing_said, number }
import ../interviewer { Choice }
import ../programs { Program }
import ../questions { Question }
import ../replies { Ends, OwnReply, Reply }
import ../reports { Report }
import ./center {
  add_program, adviser, crash_and_restart, put_program, put_question, remove_program, with_server,
}
import ./visitors { Together, Visitor, arrive }

with scenarios

// Homes have up to 6 people, but a shared answer reaches all 30 while that isn't known.
const most_people = 6
const everyone: List<Int> = List.filled_by(30, at => at + 1)

// All that's on the sheet is true of the family.
type Visit { visitor: Visitor, family: Family, sheet: Answers }

type Center {
  questions: Map<Text, Question>,
  programs: Map<Text, Program> = Map(),
  visits: List<Visit> = [],
}

test "a random visit leaves just the answers that stand, and the verdicts that follow" (seed: u64) {
  set_time_limit(2m)
  with_server(() => play(seed))
}

fn play(seed: u64) {
  var dice = Dice(seed), center = Center { questions: family_questions }
  for id, question in family_questions { expect save_question(id, question) is 200 | 201 }
  for id in ["p0", "p1"] {
    while not center.programs.has(id) { center.save_program(id, dice.program()) }
  }

  for name in ["ann", "bo"] { center.visits.push(Visit.begin(name, edit dice)) }

  for _ in 0..50 {
    at = if dice.one_in(5) { 1 } else { 0 }
    match dice.roll(0, 27) {
      0..=15 => center.visits[at].take_step(center.programs, edit dice)
      16 | 17 => _ = center.change_question(dice.pick(family_questions.keys()), edit dice)
      18 => center.save_program(dice.pick(["p0", "p1"]), dice.program())
      19 | 20 => center.change_while_asking(at, edit dice)
      21..=24 => center.visits[at].say_together(edit dice)
      25 | 26 => center.visits[at].withdraw_shared(edit dice)
      else => crash_and_restart()
    }

    center.compare(center.visits[at])
  }

  for visit in center.visits { center.compare(visit) }
}

fn Visit.begin(name: Str, edit dice: Dice) -> Visit {
  var family = dice.family()
  family.people = List.filled(everyone.size, family.people[0])
  var visit = Visit { visitor: arrive(name), family, sheet: nothing_said() }
  visit.family.set(Topic { question: "people" }, 100 * dice.roll(1, most_people))
  visit.forget(topic => topic.question != "people", edit dice)
  visit
}

// Drops some answers, and changes the truth behind them, so that a stale one would mislead.
fn Visit.forget(edit self, is_dropped: fn(Topic) -> Bool, edit dice: Dice) {
  for question, _ in family_questions {
    for person in everyone {
      topic = @sheet.topic(question, person)
      if not is_dropped(topic) { continue }
      _ = @sheet.given.swap_remove(topic)
      @family.set(topic, dice.fact(question))
    }
  }
}

fn Visit.take_step(edit self, programs: Map<Text, Program>, edit dice: Dice) {
  topic = match dice.roll(0, 5) {
    0 => Topic { question: "people" }
    1 if not @sheet.given.is_empty() => dice.pick(@sheet.given.keys())
    2 | 3 if interviewer.choose(programs.values(), @sheet) is some(choice) => choice.topic
    else => @sheet.topic(dice.pick(family_questions.keys()), dice.roll(1, most_people))
  }

  match dice.roll(0, 8) {
    0 => @withdraw(topic)
    1 => @say(topic, :dont_know, edit dice)
    2 => @say(topic, :cant_narrow, edit dice)
    else => {
      is_people = topic.question == "people"
      fact = if is_people { 100 * dice.roll(1, most_people) } else { dice.fact(topic.question) }
      if dice.one_in(2) { @family.set(topic, fact) }
      reply = if dice.one_in(2) {
        exact_reply(@family, topic)
      } else {
        dice.rough_reply(@family, topic)
      }

      @say(topic, reply, edit dice)
    }
  }
}

fn Visit.withdraw(edit self, topic: Topic) {
  about = if topic.person is some(person) { "?person={person}" } else { "" }
  status = @visitor.withdraw("{topic.question}{about}")
  expect status == if @sheet.given.swap_remove(topic) is none { 404 } else { 204 }
}

fn Visit.withdraw_shared(edit self, edit dice: Dice) {
  question = dice.pick(@sheet.given.keys().map(topic => topic.question) + ["wages"])
  status = @visitor.withdraw("{question}?others=true")
  earlier = @sheet.given.size
  @sheet.given.retain((topic, answer) => topic.question != question or not answer.is_shared)
  expect status == if @sheet.given.size == earlier { 404 } else { 204 }
}

fn any_reply(family: Family, topic: Topic, edit dice: Dice) -> Reply {
  match dice.roll(0, 7) {
    0 => :dont_know
    1 => :cant_narrow
    2..=4 => exact_reply(family, topic)
    else => dice.rough_reply(family, topic)
  }
}

// What's said of the others is true of the applicant, and is made true of those whom it reaches.
fn Visit.say_together(edit self, edit dice: Dice) {
  question = dice.pick(family_questions.keys())
  about = Map.of(everyone, person => (person, Topic { question, person }))
  people = List.filled_by(dice.roll(0, 2), _ => dice.roll(1, most_people))
  own = people.map(person => OwnReply {
    person,
    answer: any_reply(@family, about[person], edit dice),
  })

  others = if dice.one_in(4) { none } else { some(any_reply(@family, about[1], edit dice)) }

  body = json.encode(Together { each: own, others })
  sent = @visitor.answer_together(question, body)
  is_refused = (own.is_empty() and others is none)
    or family_questions[question].about is :household
    or people.any(person => people.count(other => other == person) > 1)
    or own.any(reply => @refuses(about[reply.person], reply.answer))
    or others is some(:cant_narrow)
  expect sent.status() == if is_refused { 400 } else { 200 }
  if is_refused { return }

  var reached = List<Int>()
  if others is some(reply) {
    for person in everyone[1..] {
      topic = about[person]
      if people.has(person) or @sheet.given.has(topic) or @is_beyond_home(topic) { continue }
      @family.set(topic, @family.fact(about[1]))
      @write_down(topic, reply, edit dice)
      @sheet.given[topic].is_shared = true
      reached.push(person)
    }
  }

  for reply in own { @write_down(about[reply.person], reply.answer, edit dice) }

  expect json.decode<List<Int>>(sent.json_at("shared_with")) == reached
}

fn Visit.refuses(self, topic: Topic, reply: Reply) -> Bool {
  @is_beyond_home(topic) or (reply is :cant_narrow and not @sheet.given.has(topic))
}

fn Visit.say(edit self, topic: Topic, reply: Reply, edit dice: Dice) {
  status = @visitor.say(topic.question, json.encode(reply), topic.person)
  if @refuses(topic, reply) {
    expect status == 400
    return
  }

  expect status == 204
  @write_down(topic, reply, edit dice)
}

fn Visit.write_down(edit self, topic: Topic, reply: Reply, edit dice: Dice) {
  least = number(if topic.question == "people" { 100 } else { 0 })
  value: Value = match reply {
    :yes => :one_of(["yes"])
    :no => :one_of(["no"])
    :option(option) => :one_of([option])
    :one_of(options) => :one_of(options)
    :exactly(figure) => :number(Range { min: figure, max: figure })
    :range(ends) => {
      range = @range_after(topic, ends)

      // An end that's kept may be from before the truth changed.
      fact = @family.fact(topic)
      @family.set(topic, fact.clamp(range.min.units, range.max.units))
      :number(Range { min: max(range.min, least), max: range.max })
    }
    :dont_know => match @sheet.given.get(topic)?.value {
      none | some(:one_of([_])) => :unknown
      some(:number(range)) if range.min == range.max => :unknown
      some(rough) => rough
    }
    :cant_narrow => @sheet.given[topic].value
  }

  @sheet.given[topic] = Answer { value, is_final: reply is :dont_know | :cant_narrow }
  most = @most_people()
  @forget(other => (other.person else 1) > most, edit dice)
}

fn Visit.range_after(self, topic: Topic, ends: Ends) -> Range {
  if @sheet.given.get(topic)?.value is some(:number(earlier)) {
    match (ends.min, ends.max) {
      (some(min), none) if earlier.min < min < earlier.max => return Range { ..earlier, min }
      (none, some(max)) if earlier.min < max < earlier.max => return Range { ..earlier, max }
      else => {}
    }
  }

  Range { min: ends.min else 0, max: ends.max else 1_000_000_000 }
}

fn Visit.most_people(self) -> Int { @sheet.range(Topic { question: "people" }).max.units / 100 }

fn Visit.is_beyond_home(self, topic: Topic) -> Bool { (topic.person else 1) > @most_people() }

fn save_question(id: Str, question: Question) -> Int {
  put_question(id, json.encode(question)).status()
}

fn Center.save_program(edit self, id: Str, program: Program) {
  status = put_program(id, program).status()
  if has_unlimited_count(program) {
    expect status == 400
    return
  }

  expect status == if @programs.has(id) { 200 } else { 201 }
  @programs[id] = program
}

// The programs are taken away while the question changes, and then put back.
fn Center.save_without_programs(self, id: Str, question: Question) {
  for name, _ in @programs { remove_program(name) }
  expect save_question(id, question) == 200
  for name, program in @programs { add_program(name, program) }
}

// Only a new wording keeps the answers. They don't come back if a change is undone. Returns whether
// they were voided.
fn Center.change_question(edit self, id: Str, edit dice: Dice) -> Bool {
  earlier = copy @questions[id]
  is_built_in = id == "people"
  is_used = is_built_in or json.encode_deep(@programs).contains("\"question\":\"{id}\"")

  var is_voided = false
  match dice.roll(0, 3) {
    0 => {
      @questions[id].text = "Wording {dice.roll(0, 99)}"
      expect save_question(id, @questions[id]) == 200
    }
    1 => {
      changed = Question { ..earlier, unit: if earlier.unit is none { "a month" } else { none } }
      expect save_question(id, changed) == if is_used { 409 } else { 200 }
      if is_used and not is_built_in { @save_without_programs(id, changed) }
      is_voided = not is_built_in
      if is_voided { @questions[id] = changed }
    }
    2 => {
      changed = Question { ..earlier, kind: :choice(["something", "else"]) }
      expect save_question(id, changed) == if is_used { 409 } else { 200 }
      expect save_question(id, earlier) == 200
      is_voided = not is_used
    }
    else => {
      expect adviser().delete("/questions/{id}").status() == if is_used { 409 } else { 204 }
      expect save_question(id, earlier) == if is_used { 200 } else { 201 }
      is_voided = not is_used
    }
  }

  if is_voided {
    for edit visit in @visits { visit.forget(topic => topic.question == id, edit dice) }
  }

  is_voided
}

// The catalog changes while a visitor is thinking. Their reply stands only if it would have
// outlasted that change, had it come first.
fn Center.change_while_asking(edit self, at: Int, edit dice: Dice) {
  topic = interviewer.choose(@programs.values(), @visits[at].sheet)?.topic else return
  visitor = copy @visits[at].visitor
  prompt = visitor.prompt()
  reply = exact_reply(@visits[at].family, topic)

  id = if dice.one_in(4) { dice.pick(family_questions.keys()) } else { topic.question }
  is_stale = @change_question(id, edit dice) and id == topic.question
  expect visitor.reply_to(prompt, json.encode(reply)) == if is_stale { 409 } else { 204 }
  if not is_stale { @visits[at].write_down(topic, reply, edit dice) }
}

data Listed is Json { question: Text, person: Int?, answer: Value, is_final: Bool, is_shared: Bool }

data Asked is Json {
  question: Text,
  person: Int?,
  people: List<Int>?,
  text: Text,
  narrow: Value?,
  bears_on: List<Text>,
}

fn Center.compare(self, visit: Visit) {
  listed = json.decode<List<Listed>>(visit.visitor.answers().json_at("answers"))
  expect listed.size == visit.sheet.given.size
  for Listed { question, person, answer, is_final, is_shared } in listed {
    expect visit.sheet.given.get(Topic { question, person })
      == Answer { value: answer, is_final, is_shared }
  }

  // Everything else is as if each answer were that person's own.
  var sheet = copy visit.sheet
  for topic in sheet.given.keys() { sheet.given[topic].is_shared = false }

  programs = @programs.values()
  @compare_prompt(visit.visitor.prompt(), interviewer.choose(programs, sheet), sheet)
  joined = interviewer.choose_together(programs, sheet)
  @compare_prompt(visit.visitor.joined_prompt(), joined, sheet)

  report = json.decode<Report>(visit.visitor.report().body)
  expect report == Report.of(@programs, sheet)
  expect report.likely.all(found => visit.family.status(@programs[found.id]) == :likely)
  expect report.ruled_out.all(found => visit.family.status(@programs[found.id]) == :ruled_out)
}

fn Center.compare_prompt(self, next: scenarios.Reply, expected: Choice?, sheet: Answers) {
  if expected is some(choice) {
    expect json.decode<Asked>(next.json_at("ask")) == Asked {
      question: choice.topic.question,
      person: choice.topic.person,
      people: choice.people,
      text: @questions[choice.topic.question].text,
      narrow: sheet.given.get(choice.topic)?.value,
      bears_on: choice.programs.map(at => "p{at}"),
    }
  } else {
    expect next.body == `{"done":true}`
  }
}
