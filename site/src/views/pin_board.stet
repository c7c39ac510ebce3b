import icons { Icon }
import ../finder
import ../pins
import ../rules/search { Search }
import ../rules/trips { Trip }
import ../words
import ./comparison { Comparison }

pub view PinBoard() {
  var is_comparing = false

  <section class="pin-board" aria-label="Pinned trips">
    <h2><Icon name={icons.pin}/>"Pinned"</h2>
    <ul tabindex="-1">
      for trip in pins.trips key trip.id() { <Pin trip={trip}/> }
    </ul>
    <button on.click={@is_comparing = true}><Icon name={icons.scale}/>"Compare"</button>
  </section>
  if @is_comparing {
    <Comparison trips={pins.trips} on.close={@is_comparing = false}/>
  }
}

view Pin(trip: Trip) {
  live is_shown = finder.board.picks.trip() == trip

  <li class="pin" class.shown={@is_shown}>
    <button
      class="plain show"
      aria-current={if @is_shown { "true" }}
      on.click={finder.take_trip(trip, :pin)}
    >
      <b>"{words.duration(trip.minutes_there())} there · {words.dollars(trip.price())} "</b>
      <small>
        if Search.of_trip(trip) != finder.search {
          {words.route_and_dates(trip)}
        } else if not finder.filters.allow(trip) {
          <span class="warning">"Outside your filters"</span>
        } else {
          "Leave {words.day_and_time(trip.outbound.leaves())}, "
          "home {words.day_and_time(trip.inbound.lands())}"
        }
      </small>
    </button>
    <button
      class="ghost icon small"
      aria-label="Unpin the {words.dollars(trip.price())} trip"
      on.click={pins.unpin_with_undo(trip)}
    >
      <Icon name={icons.x}/>
    </button>
  </li>
}
