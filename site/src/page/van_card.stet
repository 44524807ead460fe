// The card that lists a followed van's stops, each beside the time that was promised for it.
import icons { Icon }
import ../itinerary { Itinerary }
import ./stage
import ./wording { time_of_day }

pub view VanCard(itinerary: Itinerary) {
  <section class="van-card glass" aria-label="The van that you're following">
    <header>
      <h2>"Van {itinerary.van + 1}"</h2>
      <span>"{itinerary.aboard} of {wording.seats(itinerary.seats)} taken"</span>
      <button
        class="ghost icon small"
        aria-label="Stop following"
        on.click={stage.stop_following()}
      >
        <Icon name={icons.x}/>
      </button>
    </header>
    <ol>
      for call in itinerary.calls key (call.rider, call.errand) {
        <li class="dye-{call.dye} {call.errand.name}">
          <span>
            "{time_of_day(call.expected)} "
            if call.errand == :pick_up { "Pick up" } else { "Drop off" }
          </span>
          <small>" promised by {time_of_day(call.promised)}"</small>
        </li>
      }
    </ol>
    if itinerary.calls.is_empty() { <p>"It has no stops, and is waiting for an offer."</p> }
  </section>
}
