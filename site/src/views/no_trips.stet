import icons { Icon }
import ../finder { filter_by }
import ../rules/advice { Concession, lowest_price_under, ways_out }
import ../rules/filters { Filters }
import ../rules/picks { Board }
import ../words

// Stands in for both lists, since neither can be empty without the other.
pub view NoTrips() {
  live choices = finder.board.choices
  live ways = ways_out(@choices, finder.filters)

  <div class="no-trips">
    <Icon name={icons.route_off}/>
    if lowest_price_under(@choices, Filters {}) is none {
      <h3>"There's no way there and back on these days"</h3>
      <p>"Try leaving earlier or coming home later."</p>
    } else if @ways.is_empty() {
      <h3>"No round trip fits your filters"</h3>
      <p>"It would take more than one change."</p>
      <button on.click={filter_by(Filters {})}>"Clear them all"</button>
    } else {
      <h3>"No round trip fits your filters"</h3>
      <p>"One change would be enough:"</p>
      for (concession, price) in @ways key concession {
        <WayOut concession={concession} lowest={price}/>
      }
    }
  </div>
}

// A looser filter can bring back picks that were set aside, and those may cost more.
view WayOut(concession: Concession, lowest: Int) {
  live then = Board(finder.board.choices, concession.apply(finder.filters), finder.wanted)

  <button on.click={filter_by(@then.filters)}>
    "{concession.label}, from {words.dollars(lowest)}"
    if @then.lowest_price() is some(price) and price != lowest {
      if @then.picks.trip() is none {
        ", or from {words.dollars(price)} with your {words.leg(@then.picks.first)}"
      } else {
        ", or {words.dollars(price)} with your picks"
      }
    }
  </button>
}
