import ../finder
import ../rules/nearby_days { outlook_with }
import ../rules/search { Search }
import ../rules/trips { Side }
import ../words

// The days around one leg's, each with the lowest price that its list would have.
pub view DayStrip(side: Side) {
  live chosen = finder.search.day(side)

  <div class="days" role="group" aria-label="Other days for the {words.leg(side)}">
    <small>
      if side == :outbound { "Leave" } else { "Home" }
    </small>
    for day in @chosen - 2..=@chosen + 2 {
      <Day side={side} search={finder.search.with_day(side, day)}/>
    }
  </div>
}

view Day(side: Side, search: Search) {
  live is_possible = search.problem() is none
  live journeys = if @is_possible { search.journeys(side) } else { [] }
  live outlook = outlook_with(@journeys, side, finder.board, finder.wanted)

  <button
    class="plain"
    aria-pressed={search == finder.search}
    disabled={not @is_possible}
    data-tip={
      if @outlook is :drops_the_pick {
        "It has trips, but would set your {words.leg(side.other())} aside"
      }
    }
    on.click={finder.look_for(search)}
  >
    <small>"{words.date(search.day(side))} "</small>
    match @outlook {
      :lowest(price) => <b>{words.dollars(price)}</b>
      :drops_the_pick => <span class="muted drops">"drops pick"</span>
      :no_trips => <span class="muted">"none"</span>
    }
  </button>
}
