import icons { Icon }
import ../finder { filter_by }
import ../rules/filters { Filters }
import ../rules/picks { Board }
import ../rules/suggestions { Suggestion, lowest_price_under, suggestions_for }
import ../words

// Stands in for both lists, since neither can be empty without the other.
pub view NoTrips() {
  live choices = finder.board.choices
  live offered = suggestions_for(@choices, finder.filters)

  <div class="no-trips">
    <Icon name={icons.route_off}/>
    if lowest_price_under(@choices, Filters {}) is none {
      <h3>"There's no way there and back on these days"</h3>
      <p>"Try leaving earlier or coming home later."</p>
    } else if @offered.is_empty() {
      <h3>"No round trip fits your filters"</h3>
      <p>"It would take more than one change."</p>
      <button on.click={filter_by(Filters {})}>"Clear them all"</button>
    } else {
      <h3>"No round trip fits your filters"</h3>
      <p>"One change would be enough:"</p>
      for (suggestion, price) in @offered key suggestion {
        <SuggestionButton suggestion={suggestion} lowest={price}/>
      }
    }
  </div>
}

// A looser filter can bring back picks that were set aside, and those may cost more.
view SuggestionButton(suggestion: Suggestion, lowest: Int) {
  live then = Board(finder.board.choices, suggestion.apply(finder.filters), finder.wanted)

  <button on.click={filter_by(@then.filters)}>
    "{suggestion.label}, from {words.dollars(lowest)}"
    if @then.lowest_price() is some(price) and price != lowest {
      if @then.picks.trip() is none {
        ", or from {words.dollars(price)} with your {words.leg(@then.picks.first)}"
      } else {
        ", or {words.dollars(price)} with your picks"
      }
    }
  </button>
}
