// What a study has found so far. A finding carries the gist of the question that was asked, so that
// it can't be shown as the answer to another.
part of study

// There's no report until the search is over.
pub data Progress { bracket: Bracket = Bracket {}, report: Report? = none }

pub type Finding { asked: Gist, progress: Progress }

pub fn Study.finding(self) -> Finding {
  claim result.asked == @setting.question.gist()
  claim result.progress.bracket == @bracket and identical(result.progress.report, @report())
  claim terminates

  progress = Progress { bracket: @bracket, report: @report() }
  Finding { asked: @setting.question.gist(), progress }
}

// This is the only way to read a finding. For any other question, nothing has been found yet.
pub fn Finding.progress_on(self, asked: Gist) -> Progress {
  claim if asked == @asked {
    identical(result, @progress)
  } else {
    result.report is none and not result.bracket.is_settled()
  }

  if asked == @asked { @progress } else { Progress {} }
}
