// The planner's desk: the sliders, and the figures that they move.
import ../service/service { max_fleet, max_seats }
import ./answer { Answer }
import ./help { Help }
import ./planner
import ./riders_report { RidersReport }
import ./slider { Slider }
import ./stage
import ./wording { figure }

pub view Panel() {
  <aside class="panel">
    <header>
      <h1>"Room for One More"</h1>
      <p>"Each thread is a rider, and a rope is a shared van. Smoke is a van driving empty."</p>
    </header>
    <Answer><RidersReport/></Answer>
    <Sliders/>
    <LastHalfHour/>
    <Help/>
  </aside>
}

view Sliders() {
  <section class="sliders">
    <div class="fleet">
      <Slider
        label="Vans"
        shown="{planner.fleet_size}"
        setting={planner.fleet_size}
        least={1}
        most={max_fleet}
        on.slide={planner.set_fleet_size(value)}
      />
      <Slider
        label="Seats"
        shown="{planner.seats}"
        setting={planner.seats}
        least={1}
        most={max_seats}
        on.slide={planner.set_seats(value)}
      />
    </div>
    <Slider
      label="Allowed detour"
      shown="{planner.scenario.detour_percent}%"
      setting={planner.scenario.detour_percent}
      most={100}
      step={10}
      on.slide={planner.set_detour(value)}
    />
    <Slider
      label="Longest walk"
      shown="{planner.scenario.walk_minutes} min"
      setting={planner.scenario.walk_minutes}
      most={5}
      on.slide={planner.set_longest_walk(value)}
    />
    <Slider
      label="Requests"
      shown="{planner.scenario.requests_per_hour} an hour"
      setting={planner.scenario.requests_per_hour}
      least={50}
      most={900}
      step={50}
      on.slide={planner.set_demand(value)}
    />
    <Slider
      label="Every area gets"
      shown="{planner.floor}%"
      setting={planner.floor}
      most={100}
      step={5}
      on.slide={planner.set_floor(value)}
    />
    <div class="presets">
      <span>{planner.scenario.points.size.with_noun("meeting point", "meeting points")}</span>
      <button class="small" on.click={planner.line_avenues()}>"Line avenues"</button>
      <button class="small" on.click={planner.clear_points()}>"Clear"</button>
    </div>
    <div class="presets">
      <span>{planner.scenario.closed.size.with_noun("closed street", "closed streets")}</span>
      <button class="small" on.click={planner.start_over()}>"Start over"</button>
    </div>
  </section>
}

view LastHalfHour() {
  <section>
    <h2>"On the map, in the last half hour"</h2>
    <dl class="figures">
      <div><dt>"requests served"</dt><dd>{figure(stage.tally.percent_accepted(), 0, "%")}</dd></div>
      <div><dt>"riders in a moving van"</dt><dd>{figure(stage.tally.riders_per_van(), 1)}</dd></div>
      <div>
        <dt>"of driving is empty"</dt><dd>{figure(stage.tally.percent_empty(), 0, "%")}</dd>
      </div>
      <div>
        <dt>"on foot per trip"</dt><dd>{figure(stage.tally.minutes_walked(), 1, " min")}</dd>
      </div>
    </dl>
  </section>
}
