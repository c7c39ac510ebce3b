// What the traveler has asked for, and what follows from it.
import locale
import router
import widgets/toasts
import ./rules/filters { Filters }
import ./rules/journeys { Journey }
import ./rules/link
import ./rules/picks { Board }
import ./rules/search { Search, next_weekend }
import ./rules/trips { Side, Trip }
import ./rules/weighing { Weighing }

pub var search = link.read_search(linked("trip")) else next_weekend(today())
pub var filters = link.read_filters(linked("filters")) else Filters { min_hours_there: 24 }
pub var weighing = link.read_weighing(linked("steps")) else Weighing {}

// This keeps a pick that the search or the filters have set aside, so that undoing that change
// brings it back.
pub var wanted = link.read_picks(linked("picks"), @search.home)

live choices = @search.choices()
pub live board = Board(@choices, @filters, @wanted)
pub live lowest_price = @board.lowest_price()

live address: Href = {
  (trip, picks) = (link.write_search(@search), link.write_picks(@wanted, @search))
  steps = link.write_weighing(@weighing)
  "?trip={trip}&picks={picks}&filters={link.write_filters(@filters)}&steps={steps}"
}

// The address is left alone until something changes, so a bookmark always opens on next weekend.
var written_address = @address

task keep_the_address {
  restart on @address

  // Browsers limit how often the address may change, and a slider would go over that.
  await sleep(300ms)
  if @address != @written_address {
    router.replace(@address)
    @written_address = @address
  }
}

fn linked(name: Str) -> Text { router.query(name) else "" }

fn today() -> Int {
  (locale.local_date(Clock.now()) else panic("the clock has no date")).day_number()
}

pub fn look_for(next: Search) { @search = next }
pub fn filter_by(next: Filters) { @filters = next }
pub fn weigh_by(next: Weighing) { @weighing = next }

// A pick that was set aside is forgotten here, or it could come back and push out the new one.
pub fn pick(side: Side, journey: Journey) {
  var picks = @board.picks
  picks.set(side, journey)
  @wanted = picks
}

pub fn unpick(side: Side) { @wanted.clear(side) }

// The three things that hand her a whole trip. If the return isn't put first, her first side stays.
// A step always passes her filters, so it has none to lift.
pub table TripSource | puts_return_first: Bool | lifts_filters: Bool {
  step               | false                   | false
  pin                | true                    | true
  week               | false                   | true
}

// Moves the search to the trip's cities and dates, and picks both its journeys.
pub fn take_trip(trip: Trip, source: TripSource) {
  // The picks are read before the search changes, since other dates could set her first pick aside.
  var picks = @board.picks.replaced_by(trip)
  if source.puts_return_first { picks.first = :inbound }
  @wanted = picks
  @search = Search.of_trip(trip)

  if source.lifts_filters and not @filters.allow(trip) {
    @filters = @filters.lifted_for(trip)
    toasts.show("The filters that ruled that trip out have been lifted.")
  }
}
