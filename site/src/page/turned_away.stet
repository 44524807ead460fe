// The switch that shows whom the third answer's fleet turns away, and the key to its marks.
import ../city/areas { Areas }
import ../scene/signs { Signs }
import ../scene/survey
import ./planner
import ./search

pub const title = "Who's turned away"

var is_on = false
var areas = Areas(planner.city, planner.scenario.walks.value)

live outlines = if @is_on { survey.outlines(planner.city, @areas) } else { [] }
live report = search.progress(:meeting).report

live diamonds = if @report is some(report) {
  survey.diamonds(planner.city, report.refusals_by_door())
} else {
  []
}

pub fn toggle() { @is_on = not @is_on }

pub fn signs() -> Signs {
  if @is_on { Signs { painted: @outlines, standing: @diamonds } } else { Signs {} }
}

pub view TurnedAway() {
  <div class="turned-away">
    <label class="glass"><input type="checkbox" role="switch" checked={edit @is_on}/>{title}</label>
    if @is_on {
      <ul class="key glass" aria-label="Key">
        <li class="diamond">
          if @report is some(report) {
            refusals = report.refused_doors.size.with_noun("refusal", "refusals")
            doors = @diamonds.size.with_noun("door", "doors")
            vans = report.fleet_size.with_noun("van", "vans")
            "{refusals} at {doors} in five evenings, by {vans} with a walk. Larger means more."
          } else {
            "Refusals will be marked once the search with a walk is over."
          }
        </li>
        <li class="outline">"A district. All the rest is Outskirts."</li>
      </ul>
    }
  </div>
}
