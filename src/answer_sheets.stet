// Reading and writing one interview's saved answers.
import error
import server/private_rows { Private, Reader }
import ./answers { Answer, Answers, Range, Topic }
import ./households { max_people, people_question }
import ./replies { BadReply, Reply }
import ./state { AnswerKey, SavedAnswer, State }

// A key can't be optional, so this stands for the household in place of a person.
const no_person = 0

fn key_of(interview: Reader, topic: Topic) -> AnswerKey {
  (interview.owner, topic.person else no_person, topic.question)
}

// Leaves out the answers to questions that have since been deleted, or have changed their meaning.
pub fn load(state: State, interview: Reader) -> Answers {
  var answers = Answers {}
  for id, question in state.all_questions() {
    if question.about is :person { answers.personal.add(id) }
  }

  for (_, person, question) in state.answers.all().under(interview.owner).keys() {
    topic = Topic { question, person: if person == no_person { none } else { person } }
    if find(state, interview, topic) is some(answer) { answers.given[topic] = answer }
  }

  answers
}

fn find(state: State, interview: Reader, topic: Topic) -> Answer? {
  stored = try state.answers.get(key_of(interview, topic))
  saved = stored.read(interview) else panic("an answer belongs to the interview in its key")
  if saved.revision == state.revision(topic.question) { saved.answer } else { none }
}

pub fn record(edit state: State, interview: Reader, topic: Topic, reply: Reply) {
  question = state.question(topic.question) else fail error.bad_request("there is no such question")
  match (question.about, topic.person) {
    (:household, none) => {}
    (:household, some(_)) => fail error.bad_request("this question isn't about one person")
    (:person, none) => fail error.bad_request("this question needs a person")
    (:person, some(person)) =>
      error.check(1 <= person <= most_people(state, interview), "the home has no such person")
  }

  var answer = reply.to_answer(question.kind, find(state, interview, topic)) catch bad {
    fail error.bad_request(explain(bad))
  }

  if topic.question == people_question and answer.value is :number(range) {
    is_possible = range.max >= 1 and range.min <= max_people
    error.check(is_possible, "a home has 1 to {max_people} people")

    // Otherwise "at most 2" would straddle a check for 1 or 2.
    answer.value = :number(Range { min: max(range.min, 1), max: range.max })
  }

  saved = SavedAnswer { answer, revision: state.revision(topic.question) }
  state.answers.put(key_of(interview, topic), Private(interview.owner, saved))

  // If the home has shrunk, someone who is added later mustn't inherit another person's answers.
  if topic.question == people_question {
    for person in most_people(state, interview) + 1..=max_people {
      _ = state.answers.remove_range(:under((interview.owner, person)))
    }
  }
}

pub fn withdraw(edit state: State, interview: Reader, topic: Topic) {
  _ = error.found(find(state, interview, topic))
  state.answers.remove(key_of(interview, topic))
}

fn most_people(state: State, interview: Reader) -> Int {
  said = find(state, interview, Topic { question: people_question })
  if said?.value is some(:number(range)) {
    min(range.max.to_int(:down), max_people)
  } else {
    max_people
  }
}

fn explain(bad: BadReply) -> error.Sentence {
  match bad {
    :wrong_kind => "this question takes another kind of answer"
    :no_such_option => "this question has no such option"
    :not_whole => "this question takes whole numbers"
    :nothing_to_narrow => "there is no earlier answer to keep"
  }
}
