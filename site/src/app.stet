import site
import widgets/toasts { ToastList }
import widgets/tooltips { Tooltips }
import ./finder
import ./pins
import ./rules/trips { Side }
import ./views/filter_panel { FilterPanel }
import ./views/journey_list { JourneyList }
import ./views/no_trips { NoTrips }
import ./views/pin_board { PinBoard }
import ./views/search_form { SearchForm }
import ./views/trip_bar { TripBar }

const config = site.Config { base: "./" }

view Page() {
  <div class="app">
    <header class="masthead dark">
      <hgroup>
        <h1>"Round trips " <em>"from either end"</em></h1>
        <p>"Start with the leg you care about. The flights are made up."</p>
      </hgroup>
      <SearchForm/>
    </header>
    <main>
      <aside aria-label="Filters"><FilterPanel/></aside>
      <div class="lists" class.without-trips={finder.lowest_price is none} tabindex="-1">
        for side in Side.all { <JourneyList side={side}/> }
        if finder.lowest_price is none { <NoTrips/> }
      </div>
    </main>
    <footer>
      if not pins.trips.is_empty() { <PinBoard/> }
      <TripBar/>
    </footer>
    <ToastList/>
    <Tooltips/>
  </div>
}
