// Numbers of people that no route saves, but earlier versions did.
import server/private_rows { Private }
import ./answer_sheets
import ./answers { Answer, Topic }
import ./samples { between }
import ./state { SavedAnswer, empty_state }

const people = Topic { question: people_question }

// An interview's answers, after this reply to a number of people that was already saved.
fn after_reply(earlier: Value, reply: Reply) -> Answers {
  ann = private_rows.read_as("ann")
  saved = SavedAnswer { answer: Answer { value: earlier }, revision: 0 }
  var state = empty_state()
  state.answers.put(("ann", 0, people_question), Private("ann", saved))

  answer_sheets.record(edit state, ann, people, reply)
  answer_sheets.load(state, ann)
}

test "a saved range of people that ends past 30 can be kept, and means up to 30" {
  loaded = after_reply(between(25, 40), each(:cant_narrow, :dont_know))
  expect loaded.given[people] == Answer { value: between(25, 40), is_final: true }
  expect loaded.range(people) == Range { min: 25, max: 30 }
}

test "a saved range of people that ends past 30 can be narrowed by its lower end" {
  loaded = after_reply(between(25, 40), :range(Ends { min: 27 }))
  expect loaded.given[people] == Answer { value: between(27, 40) }
}

test "a saved range of people from 0 means from 1, and only not knowing leaves it as it is" {
  (reply, kept): (Reply, Value) = each((:dont_know, between(0, 2)), (:cant_narrow, between(1, 2)))
  loaded = after_reply(between(0, 2), reply)
  expect loaded.given[people] == Answer { value: kept, is_final: true }
  expect HomeSize.among(loaded) == HomeSize { fewest: 1, most: 2 }
}
