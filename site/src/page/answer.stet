// The three answers to the planner's question: how few vans would do?
import ../service/question { Scheme }
import ../service/service { max_fleet }
import ./planner
import ./search { progress }
import ./wording

// The answer is none until the study is over, and also if no fleet is large enough.
pub fn fewest(scheme: Scheme) -> Int? {
  bracket = progress(scheme).bracket
  if bracket.is_settled() and bracket.enough <= max_fleet { bracket.enough } else { none }
}

pub fn fleet(scheme: Scheme) -> Text {
  if not progress(scheme).bracket.is_settled() { return "…" }
  if fewest(scheme) is some(count) { "{count}" } else { "over {max_fleet}" }
}

pub view Answer(children: view()) {
  <section class="answer">
    <h2>{wording.heading(planner.floor)}</h2>
    for scheme in Scheme.all { <Estimate scheme={scheme}/> }
    <div class="verdict">
      if Scheme.all.any(scheme => not progress(scheme).bracket.is_settled()) {
        <p>"Replaying the evenings with other fleets…"</p>
      } else if fewest(:meeting) is some(with_walk) {
        if fewest(:shared) is some(without) {
          <p role="status">{wording.saving(without - with_walk)}</p>
        }
        <button class="small" on.click={planner.set_fleet_size(with_walk)}>
          "Try {with_walk}"
        </button>
      }
    </div>
    children()
  </section>
}

view Estimate(scheme: Scheme) {
  live bracket = progress(scheme).bracket

  // The solid bar is known to be too short, and the faint one to be long enough.
  <div class="estimate {scheme.name}">
    <span>{scheme.title}</span>
    <strong>{fleet(scheme)}</strong>
    <div class="bar">
      <div class="maybe" style.width="{bar_percent(@bracket.enough)}%"></div>
      <div style.width="{bar_percent(@bracket.too_few + 1)}%"></div>
    </div>
    <p class="cost">
      if progress(scheme).report is some(report) {
        if fewest(scheme) is none { "With {report.fleet_size} vans: " }
        "{wording.minutes(report.mean_tenths(report.times.door_to_door()))} min door to door"
        " · worst: {wording.worst_served(report)}"
      }
    </p>
  </div>
}

// The bars are drawn to a scale on which the solo taxis fill theirs.
fn bar_percent(vans: Int) -> Int { min(vans * 100 / max(fewest(:solo) else max_fleet, 1), 100) }
