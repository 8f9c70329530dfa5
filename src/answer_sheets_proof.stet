// What the proof in privacy.stet needs to know about loading.
part of answer_sheets

spec fn all_standing(state: State, interview: Reader, keys: [AnswerKey]) -> [Answer?] {
  keys.map(key => standing(state, interview, topic_of(key)))
}

// Two States that differ only in other interviews' answers load alike, down to the order.
pub proof fn load_ignores_others(one: State, other: State, interview: Reader) {
  require identical(one.questions, other.questions)
  require every id: Text { one.revision(id) == other.revision(id) }
  require every key: AnswerKey {
    key.0 != interview.owner or identical(one.answers.row(key), other.answers.row(key))
  }

  claim if load(one, interview) returns first {
    if load(other, interview) returns second { identical(first, second) }
  }

  keys = keys_of(one, interview)
  same_members_sorted(keys, keys_of(other, interview), (a, b) => a < b)
  prove identical(all_standing(one, interview, keys), all_standing(other, interview, keys))
}
