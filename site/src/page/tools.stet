// What the pointer, or the keyboard's crosshair, does on the map.
import icons { Icon }
import shading { Vec2 }
import widgets/toasts
import ../rules/routes { Corner }
import ../scene/signs { Aim }
import ./planner
import ./stage

// A click further than this from any corner or street does nothing.
const reach_meters: F32 = 110

pub table Tool | title: Str       | hint: Str {
  points       | "Meeting points" | "Click a corner to add or remove a meeting point, or drag one to move it."
  streets      | "Close streets"  | "Click a street to close or open it. A van only passes a barrier to keep a promise."
  follow       | "Follow a van"   | "Click a van to see its stops, and watch new riders being fitted in."
  crowd        | "Send a crowd"   | "Click a corner, and eighteen people near it will ask for a ride at once."
}

// A meeting point that's being dragged.
data Grip { taken_from: Corner, now_at: Corner }

pub var tool = Tool.points
var hovered: Vec2? = none
var grip: Grip? = none

pub live aim: Aim? = if @hovered is some(at) { aim_at(at) } else { none }

pub fn choose(chosen: Tool) { @tool = chosen }

pub fn hover(at: Vec2?) { @hovered = at }

fn corner_near(at: Vec2) -> Corner? {
  corner = planner.city.nearest_corner(at)
  if (planner.city.corners[corner] - at).length() < reach_meters { corner } else { none }
}

fn street_near(at: Vec2) -> Size? {
  street = planner.city.nearest_street(at)
  if planner.city.distance_to(planner.city.streets[street], at) < reach_meters {
    street
  } else {
    none
  }
}

fn aim_at(at: Vec2) -> Aim? {
  match @tool {
    :points => :meeting_point(try corner_near(at))
    :streets => :street(try street_near(at))
    :follow => :van_near(at)
    :crowd => :venue(try corner_near(at))
  }
}

pub fn press(at: Vec2) {
  @grip = none
  if aim_at(at) is some(:meeting_point(corner)) and planner.scenario.points.has(corner) {
    @grip = Grip { taken_from: corner, now_at: corner }
  }
}

// Returns false if nothing is held, so that the drag can move the map instead.
pub fn drag_to(at: Vec2) -> Bool {
  held = @grip else return false
  if corner_near(at) is some(corner) and planner.move_point(held.now_at, corner) {
    @grip = Grip { ..held, now_at: corner }
  }

  true
}

// What began as a drag has turned out to be a pinch.
pub fn put_back() {
  held = @grip else return
  _ = planner.move_point(held.now_at, held.taken_from)
  @grip = none
}

pub fn click(at: Vec2) {
  match aim_at(at) else return {
    :meeting_point(corner) => planner.toggle_point(corner)
    :street(street) => if not planner.toggle_street(street) {
      toasts.show("That street has to stay open, or part of the city would be cut off.")
    }
    :van_near(place) => stage.order(:follow_van_near(place))
    :venue(corner) => stage.order(:let_out_crowd(corner))
  }
}

pub view Toolbar() {
  <div class="toolbar">
    <p id="map-keys">"The arrow keys move a crosshair, faster with Shift, and Enter clicks."</p>
    <p>{@tool.hint}</p>
    <div class="glass" role="group" aria-label="Tools">
      for each_tool in Tool.all {
        <button class="ghost small" aria-pressed={@tool == each_tool} on.click={choose(each_tool)}>
          match each_tool {
            :points => <Icon name={icons.map_pin}/>
            :streets => <Icon name={icons.construction}/>
            :follow => <Icon name={icons.bus_front}/>
            :crowd => <Icon name={icons.users}/>
          }
          <span>{each_tool.title}</span>
        </button>
      }
    </div>
  </div>
}
