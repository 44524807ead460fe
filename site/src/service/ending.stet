// Why every replay ends. An evening runs until its counted riders are home, and each of them has a
// promise that a van has to keep. None of this is ever run.
part of replay

// No counted rider is promised a later arrival, on any map. No walk or direct ride takes over a
// day, and a detour at most doubles the ride. Nothing is cut off at this time.
pub const latest_second = last_counted_second + 4 * 86_400

spec fn is_drop_off(stop: Stop, rider: Int) -> Bool {
  stop.rider == rider and stop.errand == :drop_off
}

spec fn will_drop_off(service: Service, rider: Int) -> Bool {
  any van in service.vans {
    any stop in van.stops { is_drop_off(stop, rider) and stop.due <= latest_second }
  }
}

spec fn drops_off(events: [Event], rider: Int) -> Bool {
  any event in events { event is :served(_, stop) and is_drop_off(stop, rider) }
}

proof fn nobody_is_out_late(replay: Replay) {
  claim replay.service.clock < latest_second
    or not any rider: Int { replay.ledger.is_under_way(rider) }

  prove every van in replay.service.vans {
    every stop in van.stops { replay.service.clock < stop.due }
  } by {
    service.nobody_is_overdue(replay.service, van)
  }
}
