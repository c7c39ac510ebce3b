import icons { Icon }
import ../finder
import ../rules/axis { Axis }
import ../rules/clock { Time }
import ../rules/journeys { Journey }
import ../rules/trips { Side, Trip }
import ../words
import ./route { Route }
import ./timeline { Track }

// The row that has the pointer or the focus, and the journey in the other list that gives its
// price.
var pointed_at: (Side, Journey)? = none

live partner = if @pointed_at is some((side, journey)) {
  finder.board.best_partner(side, journey)
} else {
  none
}

// A row that's removed isn't told that the pointer has left it.
task forget_a_row_that_has_gone {
  restart on finder.board

  (side, journey) = @pointed_at else return
  if not finder.board.list(side).any(offer => offer.leg(side) == journey) { @pointed_at = none }
}

// One journey, and the lowest price of a round trip with it. `offer` is the trip that has that
// price.
//
// A pick sticks to the top of its list once it has scrolled past, so reach.css has the rows below
// it leave room for that. They're told by `is_below_pick`, since a selector that found them was
// slow.
pub view JourneyRow(side: Side, offer: Trip, axis: Axis, is_below_pick: Bool, on.choose) {
  live journey = offer.leg(side)
  live is_picked = finder.board.picks.on(side) == @journey
  live is_exact = finder.board.picks.on(side.other()) is not none
  live is_partner = @partner == @journey and not @is_picked

  <li
    class.picked={@is_picked}
    class.partner={@is_partner}
    class.below-pick={is_below_pick}
    on.pointerenter={@pointed_at = (side, @journey)}
    on.pointerleave={@pointed_at = none}
    on.focusin={@pointed_at = (side, @journey)}
    on.focusout={@pointed_at = none}
  >
    <button class="plain journey" aria-pressed={@is_picked} on.click={on.choose()}>
      <span class="tick-box">
        if @is_picked { <Icon name={icons.check}/> }
      </span>
      <span class="headline">
        <span class="times">
          <Stamp time={@journey.leaves()} usual_day={finder.search.day(side)}/>
          <span class="muted">" → "</span>
          <Stamp time={@journey.lands()} usual_day={finder.search.day(side)}/>
        </span>
        <span class="takes">{words.duration(@journey.minutes())}</span>
        if @is_partner {
          <span class="match" aria-hidden="true">"Cheapest partner"</span>
        }
        <span class="price">
          if not @is_exact { <small>"from "</small> }
          {words.dollars(offer.price())}
        </span>
      </span>
      <Track axis={axis} journey={@journey}/>
      <span class="notes">
        <span class="route"><Route journey={@journey}/></span>
        <span class="together">
          <span class="there">"{words.duration(offer.minutes_there())} there"</span>
          " "
          <span class="pairing">
            if offer.sole_airline() is some(airline) {
              <span class="saving">"{airline.discount}% off "</span>
            }
            if @is_exact {
              "with your {words.leg(side.other())}"
            } else {
              "with {words.day_and_time(offer.leg(side.other()).leaves())} {words.leg(side.other())}"
            }
          </span>
        </span>
      </span>
    </button>
  </li>
}

// A day that isn't the one she searched for stands out, since it's easy to miss.
view Stamp(time: Time, usual_day: Int) {
  <small class.other-day={time.day() != usual_day}>"{words.short_day(time.day())} "</small>
  <b>{words.local_time(time)}</b>
}
