import icons { Icon }
import ../finder
import ../pins
import ../rules/axis { Axis }
import ../rules/trips { Side }
import ../words
import ./itinerary { Itinerary }
import ./timeline { Ribbon }

// The trip so far, along the bottom of the window.
pub view TripBar() {
  var shows_itinerary = false

  live picks = finder.board.picks
  live trip = @picks.trip()
  live is_pinned = @trip is some(trip) and pins.trips.has(trip)

  fn toggle_pin() {
    if @trip is some(trip) {
      if @is_pinned { pins.unpin(trip) } else { pins.pin(trip) }
    }
  }

  <div class="trip-bar dark">
    <Slot side={:outbound}/>
    <div class="stay" role="status">
      if @trip is some(trip) {
        <p><b>"{words.duration(trip.minutes_there())} in {trip.outbound.to().city}"</b></p>
        <Ribbon axis={Axis.of_trip(trip)} trip={trip}/>
      } else if finder.lowest_price is none {
        <p class="hint">"There's nothing to pick yet."</p>
      } else if @picks.on(@picks.first) is none {
        <p class="hint">"Start with either list. Your pick narrows the other."</p>
      } else {
        <p class="hint">"Now pick your {words.leg(@picks.first.other())}."</p>
      }
    </div>
    <Slot side={:inbound}/>
    <p class="total">
      if @trip is some(trip) {
        <small>"Round trip "</small>
        <b>{words.dollars(trip.price())}</b>
      } else if finder.lowest_price is some(lowest) {
        <small>"Trips from "</small>
        <b>{words.dollars(lowest)}</b>
      }
    </p>
    <div class="actions">
      <button disabled={@trip is none} on.click={@shows_itinerary = true}>"Itinerary"</button>
      <button
        class="pin-button"
        class.primary={not @is_pinned}
        disabled={@trip is none}
        on.click={toggle_pin()}
      >
        <Icon name={if @is_pinned { icons.pin_off } else { icons.pin }}/>
        if @is_pinned { "Unpin" } else { "Pin trip" }
      </button>
    </div>
  </div>
  if @shows_itinerary and @trip is some(trip) {
    <Itinerary
      trip={trip}
      on.move={finder.take_trip(value, :week)}
      on.close={@shows_itinerary = false}
    />
  }
}

view Slot(side: Side) {
  live picked = finder.board.picks.on(side)

  <div class="slot slot-{side.name}" class.filled={@picked is not none} tabindex="-1">
    <p>
      <small>"{words.leg_title(side)} "</small>
      if @picked is some(journey) { <b>{words.times(journey)}</b> } else { "Not picked yet" }
    </p>
    if @picked is not none {
      <button
        class="ghost icon small"
        aria-label="Unpick the {words.leg(side)}"
        on.click={finder.unpick(side)}
      >
        <Icon name={icons.x}/>
      </button>
    }
  </div>
}
