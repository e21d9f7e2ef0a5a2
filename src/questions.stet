// What the library has asked about one set: whether its marks may go for a request.
import time { Date }

const days_to_answer = 14

// `keeper` is the orchestra that was asked. It's shown `id`, and never the request's.
pub data Question {
  id: Text,
  keeper: Text,
  first_day: Date,
  answer_by: Date,
  is_refused: Bool = false,
} where answer_by <= first_day

pub fn Question.new(id: Str, keeper: Str, first_day: Date, today: Date) -> Question {
  claim result.id == id and result.keeper == keeper and result.first_day == first_day
  claim result.answer_by.day_number() == min(today.day_number() + 14, first_day.day_number())
  claim not result.is_refused

  latest = today.plus_days(days_to_answer) else panic("the calendar doesn't end so soon")
  Question { id, keeper, first_day, answer_by: if first_day < latest { first_day } else { latest } }
}

pub type Standing = open | refused | unanswered

// Silence closes a question with no change to what's saved.
pub fn Question.standing(self, today: Date) -> Standing {
  if @is_refused { :refused } else if today <= @answer_by { :open } else { :unanswered }
}

pub fn Question.is_open(self, today: Date) -> Bool {
  claim result == (not @is_refused and today <= @answer_by)

  @standing(today) is :open
}

// The last question for each request. One that ends, or gets a yes, is removed.
pub data Questions { by_request: Map<Text, Question> = Map() }

// The request that the set's open question is for.
pub fn Questions.open_request(self, today: Date) -> Text? {
  claim (result is none) == every _, question in @by_request { not question.is_open(today) }
  claim if result is some(request) { @open_for(request, today) is not none }

  @by_request.keys().first_where(request => @open_for(request, today) is not none)
}

pub fn Questions.open_for(self, request: Str, today: Date) -> Question? {
  question = try @by_request.get(request)
  if question.is_open(today) { question } else { none }
}

pub fn Questions.with_question(self, request: Str, question: Question) -> Questions {
  var by_request = copy @by_request
  by_request[request] = question
  Questions { by_request }
}

pub fn Questions.without(self, request: Str) -> Questions {
  var by_request = copy @by_request
  _ = by_request.swap_remove(request)
  Questions { by_request }
}

// ## How they may change, which `State.rules` holds every mutation to

pub fn Questions.only_changes(self, was: Questions, is_allowed: fn(Str, Question?, Question?) -> Bool) -> Bool {
  was.by_request.all((request, question) => {
    @by_request.get(request) == question or is_allowed(request, question, @by_request.get(request))
  })
    and @by_request.all((request, question) => was.by_request.has(request) or is_allowed(request, none, question))
}

pub type Step = asked | refused | closed | forbidden

pub fn step_between(was: Question?, now: Question?, today: Date) -> Step {
  if was is some(question) and question.is_open(today) {
    if now is none { return :closed }
    return if now == Question { ..question, is_refused: true } { :refused } else { :forbidden }
  }

  if was?.is_refused != true and now?.is_refused == false { :asked } else { :forbidden }
}
