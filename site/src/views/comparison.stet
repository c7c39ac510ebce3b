import fields
import extra/data_table { Table, actions_column, column }
import widgets/dialog { Dialog }
import ../finder
import ../rules/axis { Axis }
import ../rules/trips { Trip }
import ../words
import ./dialog_header { DialogHeader }
import ./timeline { Ribbon }

// What the table sorts by. The times are in minutes.
pub data Figures { id: Text, there: Int, waking: Int, traveling: Int, price: Int }
pub Figures is fields.Fields

fn figures(trip: Trip) -> Figures {
  Figures {
    id: trip.id(),
    there: trip.minutes_there(),
    waking: trip.waking_minutes_there(),
    traveling: trip.minutes_traveling(),
    price: trip.price(),
  }
}

// The columns that have a figure, each named for its field in Figures.
table Measure | is_more_better: Bool {
  there       | true
  waking      | true
  traveling   | false
  price       | false
}

fn Figures.get(self, measure: Measure) -> Int {
  match measure {
    :there => @there
    :waking => @waking
    :traveling => @traveling
    :price => @price
  }
}

fn Figures.beats(self, other: Figures, measure: Measure) -> Bool {
  (ours, theirs) = (@get(measure), other.get(measure))
  if measure.is_more_better { ours > theirs } else { ours < theirs }
}

fn Figures.written(self, measure: Measure) -> Text {
  if measure == :price { words.dollars(@price) } else { words.duration(@get(measure)) }
}

pub view Comparison(trips: List<Trip>, on.close) {
  live columns = [
    column("trip", "Trip", cell_class: "wrap", has_data: false),
    column("there", "Time there", width: 130),
    column("waking", "Waking hours", width: 130),
    column("traveling", "Traveling", width: 130),
    column("price", "Price", width: 96),
    actions_column("Show", width: 84),
  ]
  live rows = trips.map(figures)
  live table =
    data_table.table(@rows, row => row.id, @columns, default_sort: "price", is_paged: false)

  fn show(trip: Trip) {
    finder.take_trip(trip, :pin)
    on.close()
  }

  <Dialog class="comparison" aria-label="Compare pinned trips" on.close={on.close()}>
    <DialogHeader title="Your pinned trips" on.close={on.close()}/>
    <Table table={@table} label="Pinned trips" style.max-height="65vh">
      view cell(row, field) {
        trip = trips.first_where(it => it.id() == row.id) else return
        if Measure.from_name(field) is some(measure) {
          <span class="figure" class.best={not @rows.any(it => it.beats(row, measure))}>
            {row.written(measure)}
          </span>
        } else if field == "trip" {
          <Outline trip={trip} axis={Axis.to_compare(trip, trips)}/>
        } else {
          <button class="small" on.click={show(trip)}>"Show"</button>
        }
      }
    </Table>
    <p class="key">"{words.waking_hours_note} The best figure in each column is in bold."</p>
  </Dialog>
}

view Outline(trip: Trip, axis: Axis) {
  <div class="outline">
    <p class="ends">
      <span>"{words.times(trip.outbound)} "</span> <span>{words.times(trip.inbound)}</span>
    </p>
    <Ribbon axis={axis} trip={trip}/>
    <small>{words.route_and_dates(trip)}</small>
  </div>
}
