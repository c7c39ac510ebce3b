import fields
import extra/data_table { Table, actions_column, column }
import ../finder
import ../pins
import ../rules/search { Search }
import ../rules/steps { Extra, Step, extra_at }
import ../rules/trips { Side, Trip }
import ../words
import ./route { Route }

pub data Place { id: Text, at: Int }
pub Place is fields.Fields

pub view StepTable(steps: List<Step>, better: Step?, on.choose: Trip) {
  // Each step is compared with the one above it, so no column sorts.
  live columns = [
    column("price", "Price", width: 110, has_data: false),
    column("there", finder.weighing.counting.heading, width: 130, has_data: false),
    column("adds", "Adds", width: 160, cell_class: "wrap", has_data: false),
    column("outbound", "Outbound", cell_class: "wrap", has_data: false),
    column("inbound", "Return", cell_class: "wrap", has_data: false),
    column("traveling", "Traveling", width: 90, has_data: false),
    actions_column("Choose or pin", width: 150),
  ]
  live rows = List.filled_by(steps.size, at => Place { id: steps[at].trip.id(), at })
  live table = data_table.table(@rows, row => row.id, @columns, is_paged: false)

  <Table table={@table} label="Steps, cheapest first" class="in-pane">
    view cell(row, field) {
      step = steps.get(row.at) else return
      match field {
        "price" => <p>
          <b class="cost">"{words.dollars(step.price)} "</b>
          if better == step { <small class="better">"Beats your trip"</small> }
        </p>
        "there" => <b class="time-there">{words.duration(step.minutes)}</b>
        "adds" => <Adds extra={extra_at(steps, row.at)}/>
        "outbound" => <Way side={:outbound} trip={step.trip}/>
        "inbound" => <Way side={:inbound} trip={step.trip}/>
        "traveling" => <span class="traveling">
          {words.duration(step.trip.minutes_traveling())}
        </span>
        else => <Actions step={step} on.choose={on.choose(step.trip)}/>
      }
    }
  </Table>
}

view Adds(extra: Extra?) {
  <p class="adds">
    if extra is some(more) {
      "+{words.dollars(more.dollars)} for +{words.duration(more.minutes)} "
      <small>"{words.dollars(more.dollars_an_hour())} an hour"</small>
    } else {
      <small>"The cheapest"</small>
    }
  </p>
}

view Way(side: Side, trip: Trip) {
  journey = trip.leg(side)
  day = Search.of_trip(trip).day(side)

  <p class="way">
    if day != finder.search.day(side) {
      <span class="badge warning other-date">"Other date: {words.date(day)} "</span>
    }
    "{words.times(journey)} "
    <small><Route journey={journey}/></small>
  </p>
}

view Actions(step: Step, on.choose) {
  live name = "the {words.dollars(step.price)} trip"
  live is_pinned = pins.trips.has(step.trip)
  live pin_word = if @is_pinned { "Pinned" } else { "Pin" }

  <div class="uses">
    <button class="small" aria-label="Choose {@name}" on.click={on.choose()}>"Choose"</button>
    // A button that's really disabled would lose the keyboard's focus.
    <button
      class="small"
      aria-label="{@pin_word} {@name}"
      aria-disabled={@is_pinned}
      on.click={if not @is_pinned { pins.pin(step.trip) }}
    >
      {@pin_word}
    </button>
  </div>
}
