// Runs the world and draws it on each frame. The world itself stays inside that task, and the rest
// of the page reads the few things about it that are kept in vars here.
import browser
import gpu
import graphics
import shading { Vec2, vec2 }
import ../itinerary { Itinerary }
import ../rules/routes { Corner }
import ../scene/lens { Lens }
import ../scene/picture
import ../scene/scenery { Scenery }
import ../scene/signs { Signs }
import ../service/tally { Tally }
import ../world { World }
import ./planner
import ./tools
import ./turned_away

// `rate` is how many of the city's seconds pass in each real one.
pub table Pace | title: Str | rate: F64 {
  paused       | "Pause"    | 0
  slow         | "Slow"     | 4
  normal       | "Normal"   | 15
  fast         | "Fast"     | 60
}

// Something to do to the world on the next frame.
pub type Order = follow_van_near(Vec2) | let_out_crowd(Corner)

pub var pace = Pace.normal
pub var lens = Lens()
pub var has_gpu: Bool? = none
pub var clock = 0
pub var tally = Tally {}
pub var itinerary: Itinerary? = none
var orders: List<Order> = []
var is_tracking = false
var screen: HTMLCanvasElement? = none

pub fn draw_on(canvas: HTMLCanvasElement) { @screen = canvas }

pub fn set_pace(chosen: Pace) { @pace = chosen }

pub fn order(wanted: Order) { @orders.push(wanted) }

pub fn stop_following() { @itinerary = none }

// The lens tracks a followed van until someone drags it away.
pub fn move_lens(from: Vec2, to: Vec2, scale: F32) {
  if from != to { @is_tracking = false }
  @lens.drag(from, to, scale)
}

pub fn look_at(place: Vec2) {
  @is_tracking = false
  @lens.look_at(place)
}

// A browser may take its GPU away, as after a long sleep, and then have none for a while.
task find_gpu {
  loop {
    @has_gpu = await gpu.start()
    if @has_gpu == true {
      await gpu.lost()
      @has_gpu = none
    }

    await sleep(2s)
  }
}

task play {
  run while @has_gpu == true and @screen is some(canvas)

  var scenery = Scenery(planner.city)
  var world = World(planner.city, planner.scenario, planner.fleet_size, planner.seats)
  stop_following()
  var last_frame = await Window.next_frame()
  loop {
    now = await Window.next_frame()

    // A hidden tab gets no frames, so the gap is limited.
    seconds = min(now - last_frame, 250.0) / 1000.0
    last_frame = now
    world.obey(planner.scenario, planner.fleet_size, planner.seats)
    for wanted in replace(edit @orders, []) { carry_out(wanted, edit world) }
    world.advance(F32(seconds * @pace.rate))
    take_readings(world)
    fit_lens_to(canvas)
    follow_van(world, F32(seconds))
    picture.draw(canvas, world, hints(), edit scenery, @lens, F32(now / 1000.0))
  }
}

fn carry_out(wanted: Order, edit world: World) {
  match wanted {
    :follow_van_near(at) => {
      @itinerary = world.van_near(at).map(van => Itinerary.of(world, van))
      @is_tracking = true
    }
    :let_out_crowd(venue) => world.let_out_crowd(venue)
  }
}

fn follow_van(world: World, seconds: F32) {
  van = @itinerary?.van else return
  @itinerary = if world.bodies[van].presence > 0 { Itinerary.of(world, van) } else { none }
  if @is_tracking {
    @lens.look_at(@lens.center.mix(world.place_of(van), seconds * 2))
  }
}

fn hints() -> Signs {
  var signs = turned_away.signs()
  aimed = Signs.of_aim(planner.city, planner.scenario, tools.aim)
  signs.painted += aimed.painted
  signs.standing += aimed.standing
  if @itinerary is some(followed) { followed.add_signs(edit signs) }
  signs
}

// Figures that changed on every frame would be hard to read.
fn take_readings(world: World) {
  if world.service.clock / 10 == @clock / 10 { return }
  @clock = world.service.clock
  @tally = world.logbook.total()
}

fn fit_lens_to(canvas: HTMLCanvasElement) {
  graphics.resize_to_display(canvas)
  window = vec2(F32(canvas.client_width), F32(canvas.client_height))
  if window != @lens.window { @lens.window = window }
}
