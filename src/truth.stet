// How things really are for a visitor. The service never knows this. Its claims use it to say that
// a verdict is right for every household that could have given the same answers.
import ./answers { Answers, Number, Topic, Value }
import ./home_sizes { max_people, people_question }
import ./questions { Id, Kind }

// The exact answer to every question. A claim about every Truth covers every value of each topic,
// so it doesn't matter what a topic that's missing from these maps stands for.
pub data Truth { personal: Set<Text>, numbers: Map<Topic, Number>, options: Map<Topic, Id> }

pub fn Truth.topic(self, question: Str, person: Int) -> Topic {
  if @personal.has(question) { Topic { question, person } } else { Topic { question } }
}

pub spec fn Truth.number(self, topic: Topic) -> Number { @numbers.get(topic) else 0 }

pub spec fn Truth.option(self, topic: Topic) -> Id { @options.get(topic) else "other" }

pub spec fn Truth.bears_out(self, topic: Topic, value: Value) -> Bool {
  match value {
    :unknown => true
    :number(range) => range.min <= @number(topic) <= range.max
    :one_of(options) => options.has(@option(topic))
  }
}

pub spec fn Truth.is_of_kind(self, topic: Topic, kind: Kind) -> Bool {
  match kind {
    :yes_no => @option(topic) == "yes" or @option(topic) == "no"
    :choice(options) => options.has(@option(topic))
    :whole_number => @number(topic).units % 100 == 0
    :money => true
  }
}

// Whether all that the visitor said is true. What they didn't say, or didn't know, may be anything
// that its question takes, but their home has 1 to 30 people.
pub spec fn Truth.fits(self, answers: Answers) -> Bool {
  @personal == answers.personal
    and 1 <= @number(Topic { question: people_question }) <= 30
    and (every topic, answer in answers.given { @bears_out(topic, answer.value) })
    and every question, kind in answers.kinds {
      every person in 1..=max_people { @is_of_kind(@topic(question, person), kind) }
    }
}
