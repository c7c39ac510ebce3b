import icons { Icon }
import widgets/dialog { Dialog }
import ../finder { weigh_by }
import ../rules/picks { Picks }
import ../rules/steps { Counting }
import ../rules/trips { Trip }
import ../rules/weighing { Weighing }
import ../words
import ./step_table { StepTable }

pub view StepsButton() {
  var is_open = false

  <button class="opener" aria-haspopup="dialog" on.click={@is_open = true}>
    <Icon name={icons.trending_up}/>"What more money buys"
  </button>
  if @is_open { <StepsDialog on.close={@is_open = false}/> }
}

// The pairs are only weighed while this is open.
view StepsDialog(on.close) {
  var keeps_pick = true

  live kept = if @keeps_pick { finder.board.picks.first_alone() } else { Picks {} }
  live steps = finder.weighing.steps(finder.search, finder.filters, @kept)

  fn choose(trip: Trip) {
    finder.choose(trip)
    on.close()
  }

  <Dialog class="steps" aria-label="What more money buys" on.close={on.close()}>
    <header>
      <h2>"What more money buys"</h2>
      <button class="ghost icon" aria-label="Close" on.click={on.close()}>
        <Icon name={icons.x}/>
      </button>
    </header>
    <Options keeps_pick={edit @keeps_pick}/>
    <div role="status">
      <p class="summary">
        if @steps.is_empty() {
          "No trip fits these days and filters, so there are no steps."
        } else {
          "{@steps.size.with_noun("trip isn't", "trips aren't")} beaten on both price and time there."
          if finder.weighing.counting == :waking_hours {
            " Waking hours are those from 07:00 to 22:00 at the destination."
          }
        }
      </p>
    </div>
    if not @steps.is_empty() {
      <StepTable steps={@steps} on.choose={choose(value)}/>
    }
  </Dialog>
}

view Options(edit keeps_pick: Bool) {
  live weighing = finder.weighing
  live picks = finder.board.picks

  <div class="options">
    <div class="segmented" role="group" aria-label="Hours to count">
      for counting in Counting.all {
        <button
          class="small"
          aria-pressed={@weighing.counting == counting}
          on.click={weigh_by(Weighing { ..@weighing, counting })}
        >
          {counting.label}
        </button>
      }
    </div>
    if @picks.on(@picks.first) is not none {
      <label>
        <input type="checkbox" checked={edit @keeps_pick}/>"Keep my {words.leg(@picks.first)}"
      </label>
    }
    <label>
      <input
        type="checkbox"
        checked={@weighing.could_leave_earlier}
        on.change={weigh_by(Weighing { ..@weighing, could_leave_earlier: checked })}
      />
      "Could leave a day earlier"
    </label>
    <label>
      <input
        type="checkbox"
        checked={@weighing.could_be_home_later}
        on.change={weigh_by(Weighing { ..@weighing, could_be_home_later: checked })}
      />
      "Could be home a day later"
    </label>
  </div>
}
