// One van. Other modules can only change it through these methods, so the claims on its type hold
// whatever they do.
import ./insertion { Insertion, Trip, is_true_to, weave, woven }
import ./plan { Errand, Outset, Spot, Stop, halt_seconds, has_room, is_on_time, rehearse }
import ./routes { Corner, Routes, is_street }

// `spot` is where the van will be at `time`, once it has finished the street or the halt that it's
// in. Each van has its own `routes`, so that closing a street can't undo a promise.
pub type Van {
  pub readonly routes: Frozen<Routes>,
  pub readonly seats: Size,
  pub readonly spot: Spot,
  pub readonly time: Int,
  pub readonly aboard: Set<Int> = Set(),
  pub readonly stops: List<Stop> = [],
}
  // Every promise will be kept.
  claim is_on_time(@routes.value, @spot, @time, @stops)
  // There are never more riders than seats, now or later in the plan.
  claim @aboard.size <= @seats
  claim has_room(@seats - @aboard.size, @stops)
  // Everyone aboard will be dropped off, and anyone else in the plan will be picked up first.
  claim every rider: Int { is_in_order(errands_for(rider, @stops), @aboard.has(rider)) }

pub spec fn errands_for(rider: Int, stops: [Stop]) -> [Errand] {
  stops.filter(stop => stop.rider == rider).map(stop => stop.errand)
}

pub spec fn is_in_order(errands: [Errand], is_aboard: Bool) -> Bool {
  if is_aboard { return errands == [Errand.drop_off] }
  errands.is_empty() or errands == [Errand.pick_up, Errand.drop_off]
}

pub fn Van.new(take routes: Frozen<Routes>, seats: Size, corner: Corner, time: Int) -> Van {
  claim identical(result.routes, routes) and result.stops.is_empty()

  Van { routes, seats, spot: Spot { corner, has_pulled_in: true }, time }
}

pub fn Van.outset(self) -> Outset {
  Outset { spot: @spot, time: @time, free_seats: @seats - @aboard.size }
}

pub fn Van.knows(self, rider: Int) -> Bool { @stops.any(stop => stop.rider == rider) }

// When the van will have made its last stop.
pub fn Van.end(self) -> Int {
  claim result == plan.end_time(@routes.value, @spot, @time, @stops)

  rehearse(@routes.value, @outset(), @stops) else panic("a van's plan is always valid")
}

pub fn Van.accept(edit self, trip: Trip, place: Insertion) {
  proved require not @knows(trip.rider)
  proved require is_true_to(place, @routes.value, @outset(), @stops, trip)
  claim @stops == woven(old @stops, trip, place.first, place.second)
  claim identical(self, Van { ..old self, stops: @stops })

  @stops = weave(@stops, trip, place.first, place.second)
}

// Changes to another map, unless that would make someone late. Returns whether it did.
pub fn Van.try_routes(edit self, routes: Frozen<Routes>) -> Bool {
  claim result == is_on_time(routes.value, old @spot, old @time, old @stops)
  claim if result { identical(self, Van { ..old self, routes }) } else { identical(self, old self) }

  if rehearse(routes.value, @outset(), @stops) is none { return false }
  @routes = routes
  true
}

// Changes to this many seats, or as near to that as its riders allow.
pub fn Van.resize(edit self, wanted: Size) {
  claim has_right_size(self, wanted) and has_only_changed_size(old self, self)

  needed = plan.room_needed(@stops)
  @seats = max(wanted, @aboard.size + needed)
  proof plan.more_room_is_no_worse(@stops, needed, @seats - @aboard.size)
}

// The van has the seats that are wanted, or else more, and its plan wouldn't fit in one fewer.
pub spec fn has_right_size(van: Van, wanted: Size) -> Bool {
  van.seats == wanted
    or (van.seats > wanted and not has_room(van.seats - 1 - van.aboard.size, van.stops))
}

pub spec fn has_only_changed_size(before: Van, after: Van) -> Bool {
  identical(after, Van { ..before, seats: after.seats })
}

// ## Driving

pub type Act = drive(from: Corner, to: Corner) | pull_in | wait | serve(Stop)

// Does the next thing in the plan. With no plan, the van drives toward `haunt`, or else waits.
pub fn Van.act(edit self, haunt: Corner?) -> Act {
  claim @seats == old @seats and identical(@routes, old @routes) and @time >= old @time

  // Only making a stop takes no time, so a van can't stall.
  claim (@time == old @time) == (result is :serve(_))

  // A van only moves by driving, and then takes as long as its map says.
  claim if result is :drive(from, to) {
    leg = @routes.value.first_leg(from, old @goal(haunt))
    from == old @spot.corner and to == @spot.corner == leg.to and @time == old @time + leg.seconds
  } else {
    @spot.corner == old @spot.corner
  }

  // It drives one of its map's streets, in that street's time, and by a quickest way to its goal.
  claim if result is :drive(from, to) {
    (map, bound_for, seconds) = (@routes.value, old @goal(haunt), @time - old @time)
    is_street(map.links, from, to, seconds)
      and seconds + map.seconds(to, bound_for) == map.seconds(from, bound_for)
  }

  // A van has to pull in after driving, which takes half a minute.
  claim match result {
    :drive(_, _) => not @spot.has_pulled_in and old @goal(haunt) < @routes.value.corner_count
    :pull_in => @spot.has_pulled_in and @time == old @time + 30
    :wait | :serve(_) => @spot == old @spot and @spot.has_pulled_in
  }

  // A stop is made at its corner and on time, and nobody gets out who hasn't got in.
  claim if result is :serve(stop) {
    old @stops == [stop] + @stops
      and @spot.corner == stop.corner
      and stop.not_before <= @time <= stop.due
      and (old @aboard).has(stop.rider) == (stop.errand == :drop_off)
      and @aboard.has(stop.rider) == (stop.errand == :pick_up)
  } else {
    @stops == old @stops and identical(@aboard, old @aboard)
  }

  goal = @goal(haunt)
  if goal != @spot.corner { return @drive_toward(goal) }
  if not @spot.has_pulled_in { return @pull_in() }
  if @stops.is_empty() or @time < @stops[0].not_before { return @wait() }
  @serve()
}

pub fn Van.goal(self, haunt: Corner?) -> Corner {
  @stops.first()?.corner else haunt else @spot.corner
}

fn Van.drive_toward(edit self, goal: Corner) -> Act {
  proved require goal != @spot.corner and (@stops.is_empty() or @stops[0].corner == goal)

  (from, leg) = (@spot.corner, @routes.value.first_leg(@spot.corner, goal))
  @spot = Spot { corner: leg.to, has_pulled_in: false }
  @time += leg.seconds
  :drive(from, leg.to)
}

fn Van.pull_in(edit self) -> Act {
  proved require not @spot.has_pulled_in and (@stops.is_empty() or @stops[0].corner == @spot.corner)

  @spot.has_pulled_in = true
  @time += halt_seconds
  :pull_in
}

fn Van.wait(edit self) -> Act {
  proved require @stops.is_empty() or (@spot == @stops[0].spot() and @time < @stops[0].not_before)

  @time += 1
  :wait
}

fn Van.serve(edit self) -> Act {
  proved require @stops.size > 0 and @spot == @stops[0].spot() and @time >= @stops[0].not_before

  stop = @stops.remove(0)
  match stop.errand {
    :pick_up => _ = @aboard.add(stop.rider)
    :drop_off => _ = @aboard.swap_remove(stop.rider)
  }

  :serve(stop)
}
