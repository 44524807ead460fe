// What a study has found so far. A finding carries the question that was asked, so that it can't be
// shown as the answer to another.
part of study

// All that an answer depends on. The size of the map's own fleet is no part of it.
pub data Question { seats: Size, terms: Terms, floor: Percent }

pub fn Scheme.question(self, scenario: Scenario, floor: Percent, seats: Seats) -> Question {
  claim (result.seats, result.floor) == (@seats(seats), floor)
    and result.terms == @view_of(scenario).terms()

  Question { seats: @seats(seats), terms: @view_of(scenario).terms(), floor }
}

// There's no report until the search is over.
pub data Progress { bracket: Bracket = Bracket {}, report: Report? = none }

pub type Finding { question: Question, progress: Progress }

pub fn Study.finding(self) -> Finding {
  claim (result.question.seats, result.question.floor) == (@setting.seats, @setting.floor)
  claim result.question.terms == @setting.scenario.terms()
  claim result.progress.bracket == @bracket and identical(result.progress.report, @report())
  claim terminates

  Finding {
    question: Question {
      seats: @setting.seats,
      terms: @setting.scenario.terms(),
      floor: @setting.floor,
    },
    progress: Progress { bracket: @bracket, report: @report() },
  }
}

// This is the only way to read a finding. For any other question, nothing has been found yet.
pub fn Finding.progress_on(self, question: Question) -> Progress {
  claim if question == @question {
    identical(result, @progress)
  } else {
    result.report is none and not result.bracket.is_settled()
  }

  if question == @question { @progress } else { Progress {} }
}
