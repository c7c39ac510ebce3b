import icons { Icon }
import widgets/dialog { Dialog }
import ../finder
import ../rules/picks { Picks }
import ../rules/trips { Trip }
import ../rules/weighing { Weighing }
import ./step_table { StepTable }

pub view StepsButton() {
  var is_open = false

  <button class="opener" aria-haspopup="dialog" on.click={@is_open = true}>
    <Icon name={icons.trending_up}/>"What more money buys"
  </button>
  if @is_open { <StepsDialog on.close={@is_open = false}/> }
}

// The pairs are only weighed while this is open.
view StepsDialog(on.close) {
  live steps = Weighing {}.steps(finder.search, finder.filters, Picks {})

  fn choose(trip: Trip) {
    finder.choose(trip)
    on.close()
  }

  <Dialog class="steps" aria-label="What more money buys" on.close={on.close()}>
    <header>
      <h2>"What more money buys"</h2>
      <button class="ghost icon" aria-label="Close" on.click={on.close()}>
        <Icon name={icons.x}/>
      </button>
    </header>
    <div role="status">
      <p class="summary">
        if @steps.is_empty() {
          "No trip fits these days and filters, so there are no steps."
        } else {
          "{@steps.size.with_noun("trip isn't", "trips aren't")} beaten on both price and time there."
        }
      </p>
    </div>
    if not @steps.is_empty() {
      <StepTable steps={@steps} on.choose={choose(value)}/>
    }
  </Dialog>
}
