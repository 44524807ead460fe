// The keys, and the sheet that explains them and the map.
import icons { Icon }
import widgets/dialog
import widgets/shortcuts { Command }
import ./stage { Pace }
import ./tools { Tool }
import ./turned_away

type Action = choose(Tool) | pause | show_refusals | stop_following | explain

var listener = shortcuts.Listener()
var is_open = false

live commands = Tool.all.map(tool => Command {
  id: Action.choose(tool),
  label: tool.title,
  keys: "{Int(tool) + 1}",
})
  + [
    Command { id: Action.pause, label: "Pause or play", keys: "p" },
    Command { id: Action.show_refusals, label: turned_away.title, keys: "t" },
    Command { id: Action.stop_following, label: "Stop following", keys: "escape" },
    Command { id: Action.explain, label: "How it works", keys: "?" },
  ]

pub fn press(event: KeyEvent) {
  match @listener.press(event, @commands) else return {
    :choose(tool) => tools.choose(tool)
    :pause => stage.set_pace(if stage.pace == :paused { Pace.normal } else { :paused })
    :show_refusals => turned_away.toggle()
    :stop_following => stage.stop_following()
    :explain => @is_open = true
  }
}

pub view Help() {
  <footer>
    <ul class="legend">
      <li><Icon name={icons.sparkle}/>"A request"</li>
      <li><Icon name={icons.footprints}/>"A walk"</li>
      <li class="mint"><Icon name={icons.circle_dot}/>"A meeting point"</li>
      <li class="red"><Icon name={icons.x}/>"Turned away"</li>
    </ul>
    <button class="link" on.click={@is_open = true}>"How it works"</button>
  </footer>
  if @is_open {
    <dialog.Dialog aria-label="How it works" class="help" on.close={@is_open = false}>
      <Explanation/>
      <shortcuts.Sheet commands={@commands}/>
      <button class="primary" on.click={@is_open = false}>"Back to the city"</button>
    </dialog.Dialog>
  }
}

view Explanation() {
  <h2 tabindex="-1" autofocus>"How it works"</h2>
  <p>
    "A rider walks to the nearest meeting point that's within the longest walk, and otherwise is met at the door. "
    "The same goes for the far end of the trip."
  </p>
  <p>
    "The request is offered to the ten vans that are best placed. Each tries every way of fitting it among its stops, "
    "and the one that adds the least to its working time wins. If none can do it without breaking a promise "
    "or running out of seats, the rider is turned away."
  </p>
  <p>
    "Each rider is promised a pickup within five minutes, which the ring around them counts down. "
    "They're also promised an arrival time, which allows for that wait, the direct ride and the detour."
  </p>
  <p>
    "Avenues are more than twice as fast as side streets, and every halt takes half a minute. "
    "So a good meeting point keeps vans on the avenues, and gathers several riders at once."
  </p>
  <p>
    "The panel tries each size of fleet on five made-up evenings, and gives the smallest that serves "
    "90% of requests over the five evenings together. A single evening may fall short."
  </p>
  <p>
    "“Seats” sets the size of the shared vans, in the answers and on the map. Solo taxis keep their one seat. "
    "A van that's too full for a smaller size keeps the seats that its riders need, and takes nobody new until it fits."
  </p>
  <p>
    "There are seven areas. A district has every corner within a five-minute walk of its middle, and Outskirts has the rest. "
    "A request belongs to the area of the door where it starts. “Every area gets” sets a floor: "
    "a fleet then also has to serve at least that share in each area. It doesn't change how vans are dispatched."
  </p>
  <p>
    "Under each answer are its riders' mean time from door to door, which is walking, waiting and riding, and its worst-served area. "
    "They come from that fleet on the same five evenings, or from 120 vans if none passes, and every accepted rider is followed to their door. "
    "“Riders' report” has all the figures."
  </p>
  <p>
    "“Who's turned away” outlines the districts, and puts an amber diamond at each door where the fleet with a walk "
    "refused a request on those evenings, larger for more refusals. Red crosses are the map's own evening."
  </p>
  <p>"Without a mouse, tab to the map. The arrow keys then move a crosshair, and Enter clicks."</p>
}
