// The planner's question, and its answer: how few vans would do?
import worker
import ../service/question { Question, Scheme }
import ../service/service { max_fleet }
import ../service/study { Finding, Progress, Study }
import ./planner
import ./wording

// There's one for each scheme.
var findings = List.filled<Finding?>(Scheme.all.size, none)

fn question_for(scheme: Scheme) -> Question {
  scheme.question(planner.scenario, planner.floor, planner.seats)
}

live gists = Scheme.all.map(scheme => question_for(scheme).gist())

// How far the search has got with the plan as it is now.
pub fn progress(scheme: Scheme) -> Progress {
  @findings[Int(scheme)]?.progress_on(@gists[Int(scheme)]) else Progress {}
}

// The answer is none until the study is over, and also if no fleet is large enough.
pub fn fewest(scheme: Scheme) -> Int? {
  bracket = progress(scheme).bracket
  if bracket.is_settled() and bracket.enough <= max_fleet { bracket.enough } else { none }
}

pub fn fleet(scheme: Scheme) -> Text {
  if not progress(scheme).bracket.is_settled() { return "…" }
  if fewest(scheme) is some(count) { "{count}" } else { "over {max_fleet}" }
}

pub view Answer(children: view()) {
  <section class="answer">
    <h2>{wording.heading(planner.floor)}</h2>
    for scheme in Scheme.all { <Estimate scheme={scheme}/> }
    <div class="verdict">
      if Scheme.all.any(scheme => not progress(scheme).bracket.is_settled()) {
        <p>"Replaying the evenings with other fleets…"</p>
      } else if fewest(:meeting) is some(with_walk) {
        if fewest(:shared) is some(without) {
          <p role="status">{wording.saving(without - with_walk)}</p>
        }
        <button class="small" on.click={planner.set_fleet_size(with_walk)}>
          "Try {with_walk}"
        </button>
      }
    </div>
    children()
  </section>
}

view Estimate(scheme: Scheme) {
  live gist = @gists[Int(scheme)]
  live bracket = progress(scheme).bracket

  task search {
    restart on @gist

    // The pause saves starting a worker at each step of a drag.
    @findings[Int(scheme)] = none
    await sleep(300ms)
    fresh = Study(planner.city, question_for(scheme))
    var kept = await start_worker(fresh) else return await search_here(scheme, fresh)
    while not @bracket.is_settled() {
      finding = await kept.run((edit search) => {
        _ = search.narrow()
        search.finding()
      })

      @findings[Int(scheme)] = finding
    }
  }

  // The solid bar is known to be too short, and the faint one to be long enough.
  <div class="estimate {scheme.name}">
    <span>{scheme.title}</span>
    <strong>{fleet(scheme)}</strong>
    <div class="bar">
      <div class="maybe" style.width="{bar_percent(@bracket.enough)}%"></div>
      <div style.width="{bar_percent(@bracket.too_few + 1)}%"></div>
    </div>
    <p class="cost">
      if progress(scheme).report is some(report) {
        if fewest(scheme) is none { "With {report.fleet_size} vans: " }
        "{wording.minutes(report.mean_tenths(report.times.door_to_door()))} min door to door"
        " · worst: {wording.worst_served(report)}"
      }
    </p>
  </div>
}

// A worker's script has to be fetched, and a stalled network would never say that it had failed.
fn start_worker(study: Study) -> worker.Kept<Study>? {
  await race(
    () => await worker.keep(() => study),
    () => {
      await sleep(5s)
      none
    },
  )
}

// Without a network, there may be no worker. The map then stutters, but the answer comes.
fn search_here(scheme: Scheme, take study: Study) {
  while not progress(scheme).bracket.is_settled() {
    _ = study.step()
    @findings[Int(scheme)] = study.finding()
    await sleep(4ms)
  }
}

// The bars are drawn to a scale on which the solo taxis fill theirs.
fn bar_percent(vans: Int) -> Int { min(vans * 100 / max(fewest(:solo) else max_fleet, 1), 100) }
