// Whole interviews of random families about random programs, against the plain model.
import ./answers { Topic }
import ./dice { Dice, exact_reply }
import ./families { Family, family_questions, nothing_said }
import ./interviewer
import ./replies { Reply }

// Replies truthfully, and roughly at first. A vague visitor sometimes can't say, or can't say more.
fn Dice.reply(edit self, family: Family, topic: Topic, is_repeat: Bool, is_vague: Bool) -> Reply {
  if is_vague and @one_in(4) {
    return if is_repeat { :cant_narrow } else { :dont_know }
  }

  if is_repeat { exact_reply(family, topic) } else { @rough_reply(family, topic) }
}

test "no verdict is ever wrong, and a visitor who can answer gets one for every program" (
  seed: u64,
  is_vague: Bool,
) {
  var dice = Dice(seed), answers = nothing_said(), asked = Map<Topic, Int>()
  (family, programs) = (dice.family(), List.filled_by(3, _ => dice.program()))

  while interviewer.choose(programs, answers) is some(choice) {
    topic = choice.topic
    expect not choice.programs.is_empty()
    expect choice.programs.all(at => programs[at].status(answers) is :undecided)

    earlier = answers.given.get(topic)
    asked.increment(topic)
    expect asked[topic] <= 2
    if earlier is some(answer) {
      expect match answer.value {
        :number(range) => range.min < range.max
        :one_of(options) => options.size > 1
        :unknown => false
      }
    }

    reply = dice.reply(family, topic, earlier is not none, is_vague)
    answers.given[topic] = reply.to_answer(family_questions[topic.question].kind, earlier)
    for program in programs {
      status = program.status(answers)
      expect status is :undecided or status == family.status(program)
    }
  }

  expect is_vague or programs.all(program => program.status(answers) == family.status(program))
}
