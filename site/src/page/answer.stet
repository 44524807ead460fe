// The planner's question, and its answer: how few vans would do?
import worker
import ../service/service { max_fleet }
import ../service/study { Bracket, Scheme, Study }
import ./planner
import ./wording

// There's one for each scheme.
var brackets = Scheme.all.map(_ => Bracket {})

// The answer is none until the study is over, and also if no fleet is large enough.
fn fewest(scheme: Scheme) -> Int? {
  bracket = @brackets[Int(scheme)]
  if bracket.is_settled() and bracket.enough <= max_fleet { bracket.enough } else { none }
}

pub view Answer() {
  <section class="answer">
    <h2>{wording.heading(planner.floor)}</h2>
    for scheme in Scheme.all { <Estimate scheme={scheme}/> }
    <div class="verdict">
      if @brackets.any(bracket => not bracket.is_settled()) {
        <p>"Replaying the evenings with other fleets…"</p>
      } else if fewest(:meeting) is some(with_walk) {
        if fewest(:shared) is some(without) {
          <p role="status">{wording.saving(without - with_walk)}</p>
        }
        <button class="small" on.click={planner.set_fleet_size(with_walk)}>
          "Try {with_walk}"
        </button>
      }
    </div>
  </section>
}

view Estimate(scheme: Scheme) {
  live terms = scheme.view_of(planner.scenario).terms()
  live bracket = @brackets[Int(scheme)]

  task search {
    restart on @terms, planner.floor

    // The pause saves starting a worker at each step of a drag.
    @brackets[Int(scheme)] = Bracket {}
    await sleep(300ms)
    fresh = Study(planner.city, scheme, planner.scenario, floor: planner.floor)
    var kept = await worker.keep(() => fresh) else return await search_here(scheme, fresh)
    while not @bracket.is_settled() {
      narrower = await kept.run((edit search) => search.narrow())
      @brackets[Int(scheme)] = narrower
    }
  }

  // The solid bar is known to be too short, and the faint one to be long enough.
  <div class="estimate {scheme.name}">
    <span>{scheme.title}</span>
    <strong>
      if not @bracket.is_settled() {
        "…"
      } else if fewest(scheme) is some(count) {
        "{count}"
      } else {
        "over {max_fleet}"
      }
    </strong>
    <div class="bar">
      <div class="maybe" style.width="{bar_percent(@bracket.enough)}%"></div>
      <div style.width="{bar_percent(@bracket.too_few + 1)}%"></div>
    </div>
  </div>
}

// Without a network, there may be no worker. The map then stutters, but the answer comes.
fn search_here(scheme: Scheme, take study: Study) {
  while not @brackets[Int(scheme)].is_settled() {
    @brackets[Int(scheme)] = study.step()
    await sleep(4ms)
  }
}

// The bars are drawn to a scale on which the solo taxis fill theirs.
fn bar_percent(vans: Int) -> Int { min(vans * 100 / max(fewest(:solo) else max_fleet, 1), 100) }
