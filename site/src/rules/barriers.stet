// A van may pass a barrier to keep a promise that it made before the street was closed. This file
// holds it to the barriers that it can't do without.
import ./plan { is_on_time }
import ./routes { Link, Routes }
import ./van { Van }

// Each street on the van's map is open, or else someone would be late without it.
pub spec fn needs_each_barrier(van: Van, open: [Link]) -> Bool {
  every link in van.routes.value.links { open.has(link) or needs(van, link, open) }
}

// The van would be late even if it could use every open street, and all the rest of its own map.
spec fn needs(van: Van, barrier: Link, open: [Link]) -> Bool {
  own = van.routes.value
  any without: Routes {
    without.corner_count == own.corner_count
      and (every link in open { without.links.has(link) })
      and (every link in own.links { link == barrier or without.links.has(link) })
      and not is_on_time(without, van.spot, van.time, van.stops)
  }
}
