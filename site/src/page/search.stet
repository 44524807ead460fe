// Keeps a study going for each scheme, and starts it again whenever its question changes.
import worker
import ../service/question { Scheme }
import ../service/study { Finding, Progress, Study }
import ./planner

live solo = search_for(:solo)
live shared = search_for(:shared)
live meeting = search_for(:meeting)

// How far the search has got with the plan as it is now.
pub fn progress(scheme: Scheme) -> Progress {
  match scheme {
    :solo => @solo.progress
    :shared => @shared.progress
    :meeting => @meeting.progress
  }
}

helper search_for(scheme: Scheme) {
  var finding: Finding? = none
  live gist = planner.question(scheme).gist()
  pub live progress = @finding?.progress_on(@gist) else Progress {}

  task search {
    restart on @gist

    @finding = none

    // The pause saves starting a worker at each step of a drag.
    await sleep(300ms)
    fresh = Study(planner.city, planner.question(scheme))
    var kept = await start_worker(fresh) else return await search_here(fresh)
    while not @progress.bracket.is_settled() {
      @finding = await kept.run((edit search) => {
        _ = search.narrow()
        search.finding()
      })
    }
  }

  // Without a network, there may be no worker. The map then stutters, but the answer comes.
  fn search_here(take study: Study) {
    while not @progress.bracket.is_settled() {
      _ = study.step()
      @finding = study.finding()
      await sleep(4ms)
    }
  }
}

// A worker's script has to be fetched, and a stalled network would never say that it had failed.
fn start_worker(study: Study) -> worker.Kept<Study>? {
  await race(
    () => await worker.keep(() => study),
    () => {
      await sleep(5s)
      none
    },
  )
}
