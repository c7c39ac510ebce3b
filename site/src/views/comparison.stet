import fields
import extra/data_table { Table, actions_column, column }
import widgets/dialog { Dialog }
import ../finder
import ../rules/axis { Axis }
import ../rules/trips { Trip }
import ../words
import ./dialog_header { DialogHeader }
import ./timeline { Ribbon }

// What the table sorts by. The times are in minutes.
pub data Figures { id: Text, there: Int, waking: Int, traveling: Int, price: Int }
pub Figures is fields.Fields

fn figures(trip: Trip) -> Figures {
  Figures {
    id: trip.id(),
    there: trip.minutes_there(),
    waking: trip.waking_minutes_there(),
    traveling: trip.minutes_traveling(),
    price: trip.price(),
  }
}

pub view Comparison(trips: List<Trip>, on.close) {
  live columns = [
    column("trip", "Trip", cell_class: "wrap", has_data: false),
    column("there", "Time there", width: 130),
    column("waking", "Waking hours", width: 130),
    column("traveling", "Traveling", width: 130),
    column("price", "Price", width: 96),
    actions_column("Show", width: 84),
  ]
  live rows = trips.map(figures)
  live table =
    data_table.table(@rows, row => row.id, @columns, default_sort: "price", is_paged: false)

  fn show(trip: Trip) {
    finder.take_trip(trip, :pin)
    on.close()
  }

  <Dialog class="comparison" aria-label="Compare pinned trips" on.close={on.close()}>
    <DialogHeader title="Your pinned trips" on.close={on.close()}/>
    <Table table={@table} label="Pinned trips" style.max-height="65vh">
      view cell(row, field) {
        trip = trips.first_where(it => it.id() == row.id) else return
        match field {
          "trip" => <Outline trip={trip} axis={Axis.to_compare(trip, trips)}/>
          "there" => <span class="figure" class.best={@rows.all(it => it.there <= row.there)}>
            {words.duration(row.there)}
          </span>
          "waking" => <span class="figure" class.best={@rows.all(it => it.waking <= row.waking)}>
            {words.duration(row.waking)}
          </span>
          "traveling" => <span
            class="figure"
            class.best={@rows.all(it => it.traveling >= row.traveling)}
          >
            {words.duration(row.traveling)}
          </span>
          "price" => <span class="figure" class.best={@rows.all(it => it.price >= row.price)}>
            {words.dollars(row.price)}
          </span>
          else => <button class="small" on.click={show(trip)}>"Show"</button>
        }
      }
    </Table>
    <p class="key">
      "Waking hours are those from 07:00 to 22:00 at the destination. The best figure in each column is in bold."
    </p>
  </Dialog>
}

view Outline(trip: Trip, axis: Axis) {
  <div class="outline">
    <p class="ends">
      <span>"{words.times(trip.outbound)} "</span> <span>{words.times(trip.inbound)}</span>
    </p>
    <Ribbon axis={axis} trip={trip}/>
    <small>{words.route_and_dates(trip)}</small>
  </div>
}
