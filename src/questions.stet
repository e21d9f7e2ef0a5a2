// What the library has asked about one set: whether its marks may go for a request.
import time { Date }

const days_to_answer = 14

// `keeper` is the orchestra that was asked. It's shown `id`, and never the request's.
pub data Question {
  id: Text,
  keeper: Text,
  first_day: Date,
  answer_by: Date,
  is_refused: Bool = false,
} where answer_by <= first_day

pub fn Question.new(id: Str, keeper: Str, first_day: Date, today: Date) -> Question {
  claim result.id == id and result.keeper == keeper and result.first_day == first_day
  claim result.answer_by.day_number() == min(today.day_number() + 14, first_day.day_number())
  claim not result.is_refused

  latest = today.plus_days(days_to_answer) else panic("the calendar doesn't end so soon")
  Question { id, keeper, first_day, answer_by: if first_day < latest { first_day } else { latest } }
}

pub type Standing = open | refused | unanswered

// Silence closes a question with no change to what's saved.
pub fn Question.standing(self, today: Date) -> Standing {
  if @is_refused { :refused } else if today <= @answer_by { :open } else { :unanswered }
}

pub fn Question.is_open(self, today: Date) -> Bool {
  claim result == (not @is_refused and today <= @answer_by)

  @standing(today) is :open
}

// The last question for each request. One that ends, or gets a yes, is removed.
pub data Questions { by_request: Map<Text, Question> = Map() }

// The request that the set's open question is for.
pub fn Questions.open_request(self, today: Date) -> Text? {
  claim (result is none) == every _, question in @by_request { not question.is_open(today) }
  claim if result is some(request) { @open_for(request, today) is not none }

  @by_request.keys().first_where(request => @open_for(request, today) is not none)
}

pub fn Questions.open_for(self, request: Str, today: Date) -> Question? {
  question = try @by_request.get(request)
  if question.is_open(today) { question } else { none }
}

pub fn Questions.with_question(self, request: Str, question: Question) -> Questions {
  claim result.by_request.get(request) == question and result.differs_only_at(self, request)
  claim every today: Date {
    if not question.is_refused
        and (@by_request.get(request) is not some(last) or last.standing(today) is :unanswered) {
      only_asks(self, result, today)
    }
  }

  var by_request = copy @by_request
  by_request[request] = question
  Questions { by_request }
}

pub fn Questions.without(self, request: Str) -> Questions {
  claim not result.by_request.has(request) and result.differs_only_at(self, request)
  claim every today: Date {
    @open_for(request, today) is none or only_ends(self, result, today)
  }

  var by_request = copy @by_request
  _ = by_request.swap_remove(request)
  Questions { by_request }
}

pub spec fn Questions.differs_only_at(self, earlier: Questions, request: Str) -> Bool {
  every other: Text {
    other == request or @by_request.get(other) == earlier.by_request.get(other)
  }
}

// ## How they may change, which `State.rules` holds every mutation to

// A new question can only take the place of one that went unanswered.
pub fn only_asks(was: Questions, now: Questions, today: Date) -> Bool {
  now.by_request.all((request, it) => was.by_request.get(request) == it or not it.is_refused)
    and was.by_request.all((request, it) => {
      now.by_request.get(request) == it
        or (now.by_request.has(request) and it.standing(today) is :unanswered)
    })
}

pub fn only_ends(was: Questions, now: Questions, today: Date) -> Bool {
  now.by_request.all((request, it) => was.by_request.get(request) == it)
    and was.by_request.all((request, it) => now.by_request.has(request) or it.is_open(today))
}

pub fn only_refuses(keeper: Text?, was: Questions, now: Questions, today: Date) -> Bool {
  now.by_request.all((request, _) => was.by_request.has(request))
    and was.by_request.all((request, it) => {
      now.by_request.get(request) == it
        or (it.keeper == keeper
          and it.is_open(today)
          and now.by_request.get(request) == Question { ..it, is_refused: true })
    })
}
