import icons { Icon }
import widgets/dialog { Dialog }
import ../finder { weigh_by }
import ../rules/picks { Picks }
import ../rules/steps { Counting, Step, improvement_on }
import ../rules/trips { Trip }
import ../rules/weighing { Weighing }
import ../words
import ./dialog_header { DialogHeader }
import ./step_chart { StepChart }
import ./step_table { StepTable }

pub view StepsButton() {
  var is_open = false

  <button class="opener" aria-haspopup="dialog" on.click={@is_open = true}>
    <Icon name={icons.trending_up}/>"What more money buys"
  </button>
  if @is_open { <StepsDialog on.close={@is_open = false}/> }
}

// The pairs are only weighed while this is open.
view StepsDialog(on.close) {
  var keeps_pick = true

  live kept = if @keeps_pick { finder.board.picks.first_alone() } else { Picks {} }
  live steps = finder.weighing.steps(finder.search, finder.filters, @kept)
  live own = finder.board.picks.trip().map(trip => Step(trip, finder.weighing.counting))
  live better = if @own is some(own) { improvement_on(own, @steps) } else { none }

  fn choose(trip: Trip) {
    finder.take_trip(trip, :step)
    on.close()
  }

  <Dialog class="steps" aria-label="What more money buys" on.close={on.close()}>
    <DialogHeader title="What more money buys" on.close={on.close()}/>
    <Options keeps_pick={edit @keeps_pick}/>
    <div role="status">
      <p class="summary">
        if @steps.is_empty() {
          "No trip fits these days and filters, so there are no steps."
        } else {
          "{@steps.size.with_noun("trip isn't", "trips aren't")} beaten on both price and time there."
          if finder.weighing.counting == :waking_hours { " {words.waking_hours_note}" }
        }
      </p>
      if @own is some(own) { <Verdict own={own} better={@better}/> }
    </div>
    if not @steps.is_empty() {
      <StepChart steps={@steps} own={@own}/>
      <StepTable steps={@steps} better={@better} on.choose={choose(value)}/>
    }
  </Dialog>
}

view Verdict(own: Step, better: Step?) {
  <p class="verdict" class.beaten={better is not none}>
    "Your trip is {words.dollars(own.price)} for {words.duration(own.minutes)}. "
    if better is some(step) {
      gains = words.gains(own.price - step.price, step.minutes - own.minutes)
      <b>"With the {words.dollars(step.price)} step, you'd {gains}."</b>
    } else {
      <b>"Nothing here beats your trip."</b>
    }
  </p>
}

view Options(edit keeps_pick: Bool) {
  live weighing = finder.weighing
  live picks = finder.board.picks

  <div class="options">
    <div class="segmented" role="group" aria-label="Hours to count">
      for counting in Counting.all {
        <button
          class="small"
          aria-pressed={@weighing.counting == counting}
          on.click={weigh_by(Weighing { ..@weighing, counting })}
        >
          {counting.label}
        </button>
      }
    </div>
    if @picks.on(@picks.first) is not none {
      <label>
        <input type="checkbox" checked={edit @keeps_pick}/>"Keep my {words.leg(@picks.first)}"
      </label>
    }
    <label>
      <input
        type="checkbox"
        checked={@weighing.could_leave_earlier}
        on.change={weigh_by(Weighing { ..@weighing, could_leave_earlier: checked })}
      />
      "Could leave a day earlier"
    </label>
    <label>
      <input
        type="checkbox"
        checked={@weighing.could_be_home_later}
        on.change={weigh_by(Weighing { ..@weighing, could_be_home_later: checked })}
      />
      "Could be home a day later"
    </label>
  </div>
}
