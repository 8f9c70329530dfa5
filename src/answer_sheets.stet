// Reading and writing one interview's saved answers.
part answer_sheets_proof

import error
import server/private_rows { Private, Reader }
import ./answers { Answer, Answers, Number, Topic, applicant }
import ./home_sizes { HomeSize, max_people, people_question }
import ./replies { BadReply, OwnReply, Reply, rough_part }
import ./state { AnswerKey, SavedAnswer, State, kinds_among, personal_among }
import ./truth { Truth }

// A key can't be optional, so this stands for the household in place of a person.
const no_person = 0

fn key_of(interview: Reader, topic: Topic) -> AnswerKey {
  (interview.owner, topic.person else no_person, topic.question)
}

fn topic_of(key: AnswerKey) -> Topic {
  Topic { question: key.2, person: if key.1 == no_person { none } else { key.1 } }
}

// The answer that's saved about a topic, unless its question has changed its meaning since.
spec fn standing(state: State, interview: Reader, topic: Topic) -> Answer? {
  if topic.person == no_person { return none }
  stored = state.answers.row((interview.owner, topic.person else no_person, topic.question))
    else return none
  saved = stored.read(interview) else return none
  if saved.revision == state.revision(topic.question) { saved.answer } else { none }
}

// Leaves out the answers to questions that have since been deleted, or have changed their meaning.
pub fn load(state: State, interview: Reader) -> Answers {
  // It has this interview's answers as they were saved, and nothing is filled in for the rest.
  claim every topic: Topic { result.given.get(topic) == standing(state, interview, topic) }
  claim every id: Text {
    result.personal.has(id) == (state.question(id)?.about == :person)
  }

  claim every id: Text { result.kinds.get(id) == state.question(id)?.kind }

  // Its order comes from this interview's keys alone, which privacy.stet relies on.
  claim identical(result, Answers {
    personal: personal_among(state.questions),
    kinds: kinds_among(state.questions),
    given: answers_by_topic(
      keys_of(state, interview),
      all_standing(state, interview, keys_of(state, interview)),
    ),
  })

  keys = keys_of(state, interview)
  found = keys.map(key => find(state, interview, topic_of(key)))
  prove identical(found, all_standing(state, interview, keys))
  prove every topic: Topic {
    topic.person == no_person or topic_of(key_of(interview, topic)) == topic
  }

  Answers {
    personal: personal_among(state.questions),
    kinds: kinds_among(state.questions),
    given: answers_by_topic(keys, found),
  }
}

fn keys_of(state: State, interview: Reader) -> List<AnswerKey> {
  state.answers.keys_in(:under(interview.owner))
}

fn answers_by_topic(keys: [AnswerKey], found: [Answer?]) -> Map<Topic, Answer> {
  claim every topic, answer in result {
    any at, key in keys { topic_of(key) == topic and found[at] == answer }
  }

  claim every at, key in keys { found[at] is none or result.has(topic_of(key)) }

  var given = Map<Topic, Answer>()
  for at, key in keys {
    if found[at] is some(answer) { given[topic_of(key)] = answer }
  }

  given
}

fn find(state: State, interview: Reader, topic: Topic) -> Answer? {
  stored = try state.answers.get(key_of(interview, topic))
  saved = stored.read(interview) else panic("an answer belongs to the interview in its key")
  if saved.revision == state.revision(topic.question) { saved.answer } else { none }
}

// Whether the reply suits a question that the center has, about someone who may live in the home.
spec fn is_welcome(state: State, interview: Reader, topic: Topic, reply: Reply) -> Bool {
  question = state.question(topic.question) else return false
  earlier = standing(state, interview, topic)
  is_about_someone = if question.about is :household {
    topic.person is none
  } else {
    topic.person is some(person)
      and 1 <= person <= max_people
      and 100 * person <= most_said(state, interview).units
  }

  is_about_someone and reply.suits(question.kind, earlier)
}

// The most people that were said to live in the home, which has its applicant in any case.
spec fn most_said(state: State, interview: Reader) -> Number {
  said = standing(state, interview, Topic { question: people_question })
  if said?.value is some(:number(range)) { max(range.max, 1) } else { 1_000_000_000 }
}

pub fn record(edit state: State, interview: Reader, topic: Topic, reply: Reply) {
  // Only the number of people can be refused for its size.
  claim if topic.question != people_question {
    succeeds == is_welcome(old state, interview, topic, reply)
  }

  // Even that is accepted if it could be true of a home of 1 to 30, and states no more.
  claim if succeeds { is_welcome(old state, interview, topic, reply) }
  claim every truth: Truth {
    if is_welcome(old state, interview, topic, reply)
        and 1 <= truth.number(topic) <= 30
        and not (reply is :range(ends) and 30 < (ends.max else 0) < 1_000_000_000)
        and reply.is_true(truth, topic, standing(old state, interview, topic)) {
      succeeds
    }
  }

  // Verdicts count 30 people at most, so nobody gets to state a figure that a larger home fits.
  claim every truth: Truth {
    if succeeds
        and topic.is_headcount()
        and reply.states_a_most()
        and reply.is_true(truth, topic, standing(old state, interview, topic)) {
      truth.number(topic) <= 30
    }
  }

  claim if succeeds {
    standing(state, interview, topic)?.is_final == (reply is :dont_know | :cant_narrow)
  }

  // It's the person's own, even if it keeps what was shared with them.
  claim if succeeds { standing(state, interview, topic)?.is_shared == false }

  // Not knowing never leaves a zero or a no, whatever was said or shared before.
  claim if succeeds and reply is :dont_know {
    standing(state, interview, topic) is some(answer) and not answer.value.is_zero_or_no()
  }

  // It's never refused for what was said earlier, and keeps that just if it's rough.
  claim if reply is :dont_know and is_welcome(old state, interview, topic, reply) {
    earlier = standing(old state, interview, topic)
    succeeds and standing(state, interview, topic)?.value == some(rough_part(earlier))
  }

  // Nor does it cost any other answer about the household, or about someone who may live there.
  claim every other: Topic {
    if reply is :dont_know
        and succeeds
        and other != topic
        and 100 * (other.person else 0) <= most_said(old state, interview).units {
      earlier = standing(old state, interview, other)
      earlier is none or standing(state, interview, other)?.value == earlier?.value
    }
  }

  // What's saved is true of just the families that the reply is true of.
  claim every truth: Truth {
    if succeeds and (topic.question != people_question or truth.number(topic) >= 1) {
      standing(state, interview, topic) is some(answer)
        and truth.bears_out(topic, answer.value)
          == reply.is_true(truth, topic, standing(old state, interview, topic))
    }
  }

  // No other answer changes, except that those about people beyond the home are deleted.
  claim every key: AnswerKey {
    if succeeds and key != key_of(interview, topic) {
      is_beyond = key.0 == interview.owner
        and topic.question == people_question
        and key.1 <= max_people
        and 100 * key.1 > most_said(state, interview).units
      state.answers.row(key) == if is_beyond { none } else { (old state).answers.row(key) }
    }
  }

  question = state.question(topic.question) else fail error.bad_request("there is no such question")
  match (question.about, topic.person) {
    (:household, none) => {}
    (:household, some(_)) => fail error.bad_request("this question isn't about one person")
    (:person, none) => fail error.bad_request("this question needs a person")
    (:person, some(person)) =>
      error.check(1 <= person <= saved_home(state, interview).most, "the home has no such person")
  }

  answer = reply.to_answer(question.kind, find(state, interview, topic)) catch bad {
    fail error.bad_request(explain(bad))
  }

  if topic.question == people_question {
    resize_home(edit state, interview, topic, reply, answer)
  } else {
    save(edit state, interview, topic, answer)
  }
}

fn save(edit state: State, interview: Reader, topic: Topic, take answer: Answer) {
  saved = SavedAnswer { answer, revision: state.revision(topic.question) }
  state.answers.put(key_of(interview, topic), Private(interview.owner, saved))
}

fn resize_home(edit state: State, interview: Reader, topic: Topic, reply: Reply, answer: Answer) {
  value = home_sizes.to_save(reply, answer.value)
    else fail error.bad_request("a home has 1 to {max_people} people")
  save(edit state, interview, topic, Answer { ..answer, value })

  // If the home has shrunk, someone who is added later mustn't inherit another person's answers.
  forget_beyond(edit state, interview, saved_home(state, interview).most)
}

fn saved_home(state: State, interview: Reader) -> HomeSize {
  HomeSize.of(find(state, interview, Topic { question: people_question })?.value else :unknown)
}

fn forget_beyond(edit state: State, interview: Reader, people: Int) {
  claim every key: AnswerKey {
    is_beyond = key.0 == interview.owner and people < key.1 <= max_people
    identical(state.answers.row(key), if is_beyond { none } else { (old state).answers.row(key) })
  }

  for done in people..max_people {
    invariant every key: AnswerKey {
      is_gone = key.0 == interview.owner and people < key.1 <= min(done, max_people)
      identical(state.answers.row(key), if is_gone { none } else { (old state).answers.row(key) })
    }

    _ = state.answers.remove_range(:under((interview.owner, done + 1)))
  }
}

// Whether this is someone besides the applicant who may live in the home, and has no answer.
spec fn is_left(state: State, interview: Reader, question: Str, person: Int) -> Bool {
  2 <= person <= 30
    and 100 * person <= most_said(state, interview).units
    and standing(state, interview, Topic { question, person }) is none
}

// Whether the person's answer is their own, and says just what this reply does.
spec fn is_own(
  reply: OwnReply,
  before: State,
  after: State,
  interview: Reader,
  question: Str,
) -> Bool {
  topic = Topic { question, person: reply.person }
  earlier = standing(before, interview, topic)
  standing(after, interview, topic) is some(answer)
    and not answer.is_shared
    and answer.is_final == (reply.answer is :dont_know | :cant_narrow)
    and not (reply.answer is :dont_know and answer.value.is_zero_or_no())
    and (reply.answer is not :dont_know or answer.value == rough_part(earlier))
    and every truth: Truth {
      truth.bears_out(topic, answer.value) == reply.answer.is_true(truth, topic, earlier)
    }
}

// Whether the person has a shared answer that says just what this reply does.
spec fn is_shared(reply: Reply, state: State, interview: Reader, topic: Topic) -> Bool {
  standing(state, interview, topic) is some(answer)
    and answer.is_shared
    and answer.is_final == (reply is :dont_know)
    and not (reply is :dont_know and answer.value.is_zero_or_no())
    and every truth: Truth {
      truth.bears_out(topic, answer.value) == reply.is_true(truth, topic, none)
    }
}

spec fn can_share(state: State, id: Str, reply: Reply) -> Bool {
  state.question(id) is some(question)
    and question.about is :person
    and reply.suits(question.kind, none)
}

// Whether the reply at this position would be accepted alone, and is its person's first.
spec fn is_welcome_at(at: Int, own: [OwnReply], state: State, interview: Reader, id: Str) -> Bool {
  reply = own.get(at) else return false
  is_welcome(state, interview, Topic { question: id, person: reply.person }, reply.answer)
    and every earlier in 0..at { own[earlier].person != reply.person }
}

// Saves several people's answers to one question, and returns those whom `others` reached. A
// refusal may come after some are saved, so it has to fail the whole change.
pub fn record_together(
  edit state: State,
  interview: Reader,
  question: Str,
  own: [OwnReply],
  others: Reply?,
) -> List<Int> {
  claim succeeds
    == ((own.size > 0 or others is not none)
      and question != people_question
      and (every at in 0..own.size { is_welcome_at(at, own, old state, interview, question) })
      and if others is some(reply) { can_share(old state, question, reply) } else { true })

  claim if succeeds {
    every reply in own { is_own(reply, old state, state, interview, question) }
  }

  // What's said about the others reaches just those who are left.
  claim every person: Int {
    if succeeds {
      result.has(person)
        == (others is not none
          and is_left(old state, interview, question, person)
          and every reply in own { reply.person != person })
    }
  }

  claim if succeeds and others is some(reply) {
    every person in result {
      is_shared(reply, state, interview, Topic { question, person })
    }
  }

  // Nothing else changes, so it never replaces an answer.
  claim every key: AnswerKey {
    if succeeds {
      is_named = key.0 == interview.owner
        and key.2 == question
        and (result.has(key.1) or any reply in own { reply.person == key.1 })
      is_named or state.answers.row(key) == (old state).answers.row(key)
    }
  }

  error.check(not own.is_empty() or others is not none, "there is no answer")

  // An answer to this one would change who the others are.
  error.check(question != people_question, "this question isn't about each person")

  for done, OwnReply { person, answer } in own {
    invariant every at in 0..done { is_welcome_at(at, own, old state, interview, question) }
    invariant every key: AnswerKey {
      is_named = key.0 == interview.owner
        and key.2 == question
        and any at in 0..done { own[at].person == key.1 }
      is_named or state.answers.row(key) == (old state).answers.row(key)
    }

    error.check(own[..done].all(earlier => earlier.person != person), "a person is given twice")
    record(edit state, interview, Topic { question, person }, answer)
  }

  if others is some(reply) { share(edit state, interview, question, reply) } else { [] }
}

// Each person gets a row of their own, so that it's corrected, withdrawn, deleted and voided as any
// answer is, and so that someone who is added to the home later has none.
fn share(edit state: State, interview: Reader, id: Str, reply: Reply) -> List<Int> {
  claim succeeds == can_share(old state, id, reply)
  claim every person: Int {
    if succeeds {
      result.has(person) == is_left(old state, interview, id, person)
    }
  }

  claim if succeeds {
    every at in 1..result.size { result[at - 1] < result[at] }
  }

  claim if succeeds {
    every person in result {
      is_shared(reply, state, interview, Topic { question: id, person })
    }
  }

  claim every key: AnswerKey {
    if succeeds and not (key.0 == interview.owner and result.has(key.1) and key.2 == id) {
      state.answers.row(key) == (old state).answers.row(key)
    }
  }

  question = state.question(id) else fail error.bad_request("there is no such question")
  error.check(question.about is :person, "this question isn't about each person")

  // It only reaches people who have no earlier answer, so there's never one to keep.
  answer = reply.to_answer(question.kind, none) catch bad { fail error.bad_request(explain(bad)) }
  saved = SavedAnswer { answer: Answer { ..answer, is_shared: true }, revision: state.revision(id) }

  var reached = List<Int>()
  for person in applicant + 1..saved_home(state, interview).most + 1 {
    invariant every other: Int {
      reached.has(other) == (other < person and is_left(old state, interview, id, other))
    }

    invariant every key: AnswerKey {
      if key.0 == interview.owner and reached.has(key.1) and key.2 == id {
        state.answers.row(key) is some(row) and row.owner == key.0 and row.read(interview) == saved
      } else {
        state.answers.row(key) == (old state).answers.row(key)
      }
    }

    topic = Topic { question: id, person }
    if find(state, interview, topic) is not none { continue }
    state.answers.put(key_of(interview, topic), Private(interview.owner, saved))
    reached.push(person)
  }

  reached
}

pub fn withdraw(edit state: State, interview: Reader, topic: Topic) {
  claim succeeds == (find(old state, interview, topic) is not none)
  claim if succeeds { standing(state, interview, topic) is none }
  claim state.answers.differs_only_at((old state).answers, key_of(interview, topic))

  _ = error.found(find(state, interview, topic))
  state.answers.remove(key_of(interview, topic))
}

spec fn has_shared(state: State, interview: Reader, question: Str, person: Int) -> Bool {
  2 <= person <= 30 and standing(state, interview, Topic { question, person })?.is_shared == true
}

pub fn withdraw_shared(edit state: State, interview: Reader, question: Str) {
  claim succeeds == any person in 2..=30 { has_shared(old state, interview, question, person) }
  claim every key: AnswerKey {
    is_gone = key.0 == interview.owner
      and key.2 == question
      and has_shared(old state, interview, question, key.1)
    state.answers.row(key) == if is_gone { none } else { (old state).answers.row(key) }
  }

  var is_found = false
  for person in applicant + 1..max_people + 1 {
    invariant is_found
      == any other in 2..person { has_shared(old state, interview, question, other) }
    invariant every key: AnswerKey {
      is_gone = key.0 == interview.owner
        and key.2 == question
        and key.1 < person
        and has_shared(old state, interview, question, key.1)
      state.answers.row(key) == if is_gone { none } else { (old state).answers.row(key) }
    }

    topic = Topic { question, person }
    if find(state, interview, topic)?.is_shared != true { continue }
    state.answers.remove(key_of(interview, topic))
    is_found = true
  }

  if not is_found { fail error.not_found() }
}

fn explain(bad: BadReply) -> error.Sentence {
  match bad {
    :wrong_kind => "this question takes another kind of answer"
    :no_such_option => "this question has no such option"
    :not_whole => "this question takes whole numbers"
    :nothing_to_narrow => "there is no earlier answer to keep"
  }
}
