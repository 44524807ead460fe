// The people on the map, from the spark of a request to the last step of the walk home.
import shading { Rgb, Vec2, direction, saturate, smoothstep, white }
import ../city/city { City }
import ../rules/routes { Routes }
import ../service/scenario { Journey }
import ./dyes { Dye, dye_count }
import ./marks { Mark }
import ./sight { Sight }
import ./signs { marquee, warning_red }

const spark_seconds: F32 = 20
const offer_seconds: F32 = 14
const farewell_seconds: F32 = 40

pub type Stage = turned_away | awaiting(van: Size) | riding(van: Size) | dropped_off(at: F32)

// The paths are those of the two walks, and `bidders` are the vans that were offered the trip.
pub data Rider {
  journey: Journey,
  dye: Dye,
  stage: Stage,
  bidders: List<Size>,
  first_path: List<Vec2>,
  last_path: List<Vec2>,
}

pub fn Rider.new(
  journey: Journey,
  dye: Dye,
  bidders: List<Size>,
  winner: Size?,
  city: City,
  walks: Routes,
) -> Rider {
  Rider {
    journey,
    dye,
    stage: if winner is some(van) { :awaiting(van) } else { :turned_away },
    bidders,
    first_path: walks.path(journey.request.from, journey.trip.from).map(at => city.corners[at]),
    last_path: walks.path(journey.trip.to, journey.request.to).map(at => city.corners[at]),
  }
}

// Riders take the dyes in turn, but skip any that are taken in their van, if they can.
pub fn choose_dye(rider: Int, taken: [Dye]) -> Dye {
  for turn in rider..rider + dye_count {
    dye: Dye = turn.floor_mod(dye_count)
    if not taken.has(dye) { return dye }
  }

  rider.floor_mod(dye_count)
}

pub fn Rider.is_gone(self, now: F32) -> Bool {
  match @stage {
    :turned_away => @age(now) > farewell_seconds
    :dropped_off(at) => now > at + F32(@journey.last_walk.seconds) + farewell_seconds
    :awaiting(_) | :riding(_) => false
  }
}

fn Rider.age(self, now: F32) -> F32 { now - F32(@journey.asked_at) }

fn Rider.color(self) -> Rgb { dyes.color_of(@dye) }

// Everyone stands a little way from the corner, so that a queue shows as a cluster.
fn Rider.elbow_room(self) -> Vec2 { direction(F32(@journey.trip.rider % 89) * 2.4) * 30 }

// ## Drawing

// People who have yet to ask stand inside a ring, in a spiral that empties from the outside.
pub fn add_crowd(edit all: List<Mark>, venue: Vec2, size: Int, sight: Sight) {
  all.push(marks.round(:ring, venue, 16 + F32(size).sqrt() * 12, marquee.opaque()))
  for person in 0..size {
    at = venue + direction(F32(person) * 2.4) * (F32(person).sqrt() * 12 * sight.emphasis)
    all.push(marks.round(:dot, at, 7, marquee.opaque()))
  }
}

// `van_places` says where each van is.
pub fn Rider.add_marks(self, edit all: List<Mark>, van_places: [Vec2], now: F32) {
  age = @age(now)
  if age < 0 { return }
  if age < offer_seconds * 3 { @add_offers(edit all, van_places, age) }
  match @stage {
    :turned_away => {
      strength = smoothstep(4, 12, age) * smoothstep(farewell_seconds, farewell_seconds / 2, age)
      all.push(marks.round(:cross, @first_path[0], 14, warning_red.with_alpha(strength)))
    }
    :awaiting(_) => @add_approach(edit all, now)
    :riding(_) => {}
    :dropped_off(at) => @add_departure(edit all, max(now - at, 0))
  }

  if age < spark_seconds {
    flash = @color().mix(white, 0.25).opaque()
    all.push(marks.round(:spark, @first_path[0], 95, flash, part: age / spark_seconds))
  }
}

// A dart flies to each van that's asked, and a line then joins the rider to the one that won.
fn Rider.add_offers(self, edit all: List<Mark>, van_places: [Vec2], age: F32) {
  (door, flown) = (@first_path[0], age / offer_seconds)
  if flown < 1 {
    for van in @bidders {
      dart = [door.mix(van_places[van], flown * flown), door.mix(van_places[van], flown)]
      marks.add_path(edit all, :line, dart, 0.9, @color().with_alpha(0.3 * (1 - flown * flown)))
    }
  } else if @stage is :awaiting(van) {
    fading = @color().with_alpha(0.5 * smoothstep(3, 1, flown))
    marks.add_path(edit all, :line, [door, van_places[van]], 1.2, fading)
  }
}

// Once the rider is at the curb, a ring runs down until the latest time for the pickup.
fn Rider.add_approach(self, edit all: List<Mark>, now: F32) {
  trip = @journey.trip
  walked = if now >= F32(trip.ready_at) { 1 } else { @age(now) / F32(@journey.first_walk.seconds) }
  ahead = rest_of(@first_path, walked)
  at = ahead[0] + @elbow_room() * smoothstep(0.8, 1, walked)
  @add_walker(edit all, at, ahead, 1)
  if walked < 1 { return }
  patience = (F32(trip.board_by) - now) / F32(trip.board_by - trip.ready_at)
  all.push(marks.round(:ring, at, 13, @color().with_alpha(0.75), part: patience))
}

// A ring spreads from the door when the rider gets there.
fn Rider.add_departure(self, edit all: List<Mark>, seconds: F32) {
  walk_seconds = F32(@journey.last_walk.seconds)
  ahead = rest_of(@last_path, saturate(seconds / max(walk_seconds, 1)))
  farewell = saturate((seconds - walk_seconds) / farewell_seconds)
  @add_walker(edit all, ahead[0], ahead, 0.55 * (1 - farewell))
  if farewell > 0 {
    ripple = @color().with_alpha(0.6 * (1 - farewell).powi(2))
    all.push(marks.round(:ring, ahead[0], 8 + farewell.sqrt() * 26, ripple))
  }
}

// The footsteps are laid from the far end, so that they stay put as the walker uses them up.
fn Rider.add_walker(self, edit all: List<Mark>, at: Vec2, ahead: [Vec2], strength: F32) {
  marks.add_path(edit all, :footsteps, ahead.reversed(), 2.3, @color().with_alpha(strength * 0.7))
  all.push(marks.round(:dot, at, 7, @color().with_alpha(strength)))
}

// What's left of a path once this share of it has been walked. It starts where the walker is.
fn rest_of(path: [Vec2], walked: F32) -> List<Vec2> {
  steps = walked * F32(path.size - 1)
  done = steps.floor().to_int_clamped(0, path.size - 1)
  if done == path.size - 1 { return [path[done]] }
  [path[done].mix(path[done + 1], steps - F32(done))] + path[done + 1..]
}
