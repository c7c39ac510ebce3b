import icons { Icon }
import site
import widgets/tabs { Panel, Tabs }
import widgets/toasts { ToastList }
import widgets/tooltips { Tooltips }
import ./finder
import ./pins
import ./rules/trips { Side }
import ./views/filter_panel { DinnerSwitch, FilterPanel, FilterSheet }
import ./views/journey_list { JourneyList }
import ./views/no_trips { NoTrips }
import ./views/pin_board { PinBoard }
import ./views/search_form { SearchForm }
import ./views/steps_dialog { StepsButton }
import ./views/trip_bar { TripBar }
import ./words

const config = site.Config { base: "./" }

view Page() {
  <div class="app">
    <header class="masthead dark">
      <hgroup>
        <h1>"Round trips " <em>"from either end"</em></h1>
        <p>
          <span class="advice">"Start with the leg you care about. "</span>
          "The flights are made up."
        </p>
      </hgroup>
      <SearchForm/>
    </header>
    <main id="results">
      <div class="controls">
        <StepsButton/>
        <DinnerSwitch/>
        <aside aria-label="Filters"><FilterPanel/></aside>
      </div>
      <Lists/>
    </main>
    <footer class="dock">
      if not pins.trips.is_empty() { <PinBoard/> }
      <TripBar/>
    </footer>
    <ToastList/>
    <Tooltips/>
  </div>
}

// Both lists are always drawn. On a phone, the styles hide the one whose tab isn't selected.
view Lists() {
  var in_front = Side.outbound

  fn bring_forward(side: Side) {
    @in_front = side
    Window.scroll_to("results")
  }

  fn move_on_from(side: Side) {
    if finder.board.picks.on(side.other()) is none { bring_forward(side.other()) }
  }

  <div class="toolbar">
    <Tabs
      id="legs"
      aria-label="Legs"
      items={Side.all}
      selected={@in_front}
      on.select={bring_forward(value)}
    >
      view label(side) { {words.leg_title(side)} }
    </Tabs>
    <FilterButton/>
  </div>
  <Panel
    id="legs"
    class="lists front-{@in_front.name}"
    class.without-trips={finder.lowest_price is none}
  >
    for side in Side.all { <JourneyList side={side} on.pick={move_on_from(side)}/> }
    if finder.lowest_price is none { <NoTrips/> }
  </Panel>
}

// Opens the filters where there's no room for them beside the lists.
view FilterButton() {
  var is_open = false

  live in_use = finder.filters.count_in_use()

  <button on.click={@is_open = true}>
    <Icon name={icons.sliders_horizontal}/>"Filters ({@in_use})"
  </button>
  if @is_open { <FilterSheet on.close={@is_open = false}/> }
}
