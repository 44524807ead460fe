// What the planner has decided. It all follows from the saved draft, so no change can go unsaved.
import storage
import widgets/toasts
import ../city/city { City }
import ../rules/routes { Corner }
import ../service/question { Question, Scheme }
import ../service/scenario { Percent, Scenario, WalkMinutes }
import ../service/service { FleetSize, Seats }
import ./draft { Draft, RequestsPerHour, with_closures }
import ./sweep { Extent, Sweep }

pub var city = City()
var all_open = Scenario(@city)

// A change in another tab withdraws every Undo, since one could erase that change.
live saved = storage.slot("draft", Draft.opening(@city), on.outside_change: offer_undo.stop())

// The routes are only found again when the closures change.
live closed = @saved.value.closed
live streets = with_closures(@all_open, @closed)

pub live scenario = @saved.value.laid_over(@streets)
pub live fleet_size = @saved.value.fleet_size
pub live seats = @saved.value.seats

// The floor only judges a fleet, so it's kept out of the scenario that the vans work to.
pub live floor = @saved.value.floor_percent

pub fn question(scheme: Scheme) -> Question { scheme.question(@scenario, @floor, @seats) }

pub fn set_fleet_size(size: FleetSize) { @saved.change(it => it.fleet_size = size) }

pub fn set_seats(count: Seats) { @saved.change(it => it.seats = count) }

pub fn set_detour(percent: Percent) { @saved.change(it => it.detour_percent = percent) }

pub fn set_longest_walk(minutes: WalkMinutes) { @saved.change(it => it.walk_minutes = minutes) }

pub fn set_demand(rate: RequestsPerHour) { @saved.change(it => it.requests_per_hour = rate) }

pub fn set_floor(percent: Percent) { @saved.change(it => it.floor_percent = percent) }

// ## Meeting points

pub fn toggle_point(corner: Corner) {
  @saved.change(it => if it.points.has(corner) {
    it.points.retain(point => point != corner)
  } else {
    it.points.push(corner)
  })
}

// Returns false, and does nothing, if there's a point there already.
pub fn move_point(from: Corner, to: Corner) -> Bool {
  if @scenario.points.has(to) { return false }
  @saved.change(it => it.points = it.points.map(point => if point == from { to } else { point }))
  true
}

// ## Streets

// Returns false, and does nothing, if closing the street would cut part of the city off.
pub fn toggle_street(street: Size) -> Bool {
  var changed = copy @streets
  if not changed.toggle_street(street) { return false }
  @saved.change(it => it.closed = copy changed.closed)
  true
}

// ## The buttons that sweep work away, and their Undo and Redo

pub fn start_over() {
  sweep_to(Draft.opening(@city), :whole_plan, "The plan is as it first was.")
}

pub fn clear_points() {
  cleared = Draft { ..@saved.value, points: [] }
  sweep_to(cleared, :meeting_points, "The meeting points were cleared.")
}

// Puts a point at about every third corner of each avenue.
pub fn line_avenues() {
  var points = List<Corner>()
  for street in @city.streets {
    is_crowded = points.any(point => @scenario.walks.value.seconds(point, street.b) < 230)
    if street.road == :avenue and not is_crowded { points.push(street.b) }
  }

  lined = Draft { ..@saved.value, points }
  sweep_to(lined, :meeting_points, "The meeting points now line the avenues.")
}

fn sweep_to(after: Draft, extent: Extent, notice: Text) {
  before = copy @saved.value
  if before.is_same_as(after) { return }
  match extent {
    :whole_plan => @saved.set(after)
    :meeting_points => @saved.change(it => it.points = copy after.points)
  }

  offer_undo(Sweep { extent, before, after }, notice)
}

// Each press has its own Undo, so a second can't cost the planner what the first swept away.
action offer_undo(sweep: Sweep, notice: Text) {
  overlap if running

  if not await toasts.show_with_button(notice, "Undo") { return }
  edited = @saved.change(it => {
    undone = sweep.undone(it)
    replace(edit it, undone)
  })

  if sweep.would_discard(edited) { offer_redo(edited, sweep.undone(edited)) }
}

// The offer only stands while the plan is as Undo left it, so Redo can't discard anything itself.
action offer_redo(edited: Draft, undone: Draft) {
  restart if running

  is_pressed = await race(
    () => await toasts.show_with_button("Undo also discarded your later changes.", "Redo"),
    () => {
      await until not @saved.value.is_same_as(undone)
      false
    },
  )

  // A tab that was frozen may not have heard of another's change.
  if is_pressed {
    @saved.change(it => if it.is_same_as(undone) { it = copy edited })
  }
}
