import icons { Icon }
import time
import ../finder
import ../rules/airports { Airport }
import ../rules/search { Search, last_day }

// A field passes through odd values while it's being changed, so each has a var of its own, and the
// search only follows them when they make sense together.
pub view SearchForm() {
  var home = finder.search.home
  var destination = finder.search.destination
  var leave_on: time.Date? = time.Date.from_day_number(finder.search.leave_day)
  var home_on: time.Date? = time.Date.from_day_number(finder.search.home_day)

  // How things stood when the field that has the focus got it.
  var search_before = finder.search
  var home_on_before: time.Date? = none

  live typed = as_search(@home, @destination, @leave_on, @home_on)
  live problem: Text? = if @typed is some(typed) { typed.problem() } else { "Fill in both dates." }
  live meant = if @typed is some(typed) and @problem is none { typed } else { @search_before }

  task follow_the_search {
    restart on finder.search

    // If the fields already mean this search, she entered it, and they mustn't be overwritten.
    if @meant == finder.search { return }
    (@home, @destination) = (finder.search.home, finder.search.destination)
    @leave_on = time.Date.from_day_number(finder.search.leave_day)
    @home_on = time.Date.from_day_number(finder.search.home_day)
  }

  fn begin_edit() {
    (@search_before, @home_on_before) = (finder.search, @home_on)
  }

  fn apply() { finder.look_for(@meant) }

  // Leaving after the day home moves the whole trip.
  fn apply_leave_on() {
    @home_on = @home_on_before
    days_away = @search_before.home_day - @search_before.leave_day
    if @typed is some(typed) and typed.home_day < typed.leave_day <= last_day - days_away {
      @home_on = time.Date.from_day_number(typed.leave_day + days_away)
    }

    apply()
  }

  // Unlike a date, a city is never half typed, so each choice is an edit of its own.
  fn apply_cities() {
    begin_edit()
    apply()
  }

  fn swap_cities() {
    (@home, @destination) = (@destination, @home)
    apply_cities()
  }

  <div class="search" role="search" on.focusin={begin_edit()}>
    <label>"Home" <select value={edit @home} on.change={apply_cities()}><Cities/></select></label>
    <button class="icon swap" aria-label="Swap the cities" on.click={swap_cities()}>
      <Icon name={icons.arrow_left_right}/>
    </button>
    <label>
      "Destination" <select value={edit @destination} on.change={apply_cities()}><Cities/></select>
    </label>
    <label>
      "Leave on"
      <input
        type="date"
        min="2020-01-01"
        max="2099-12-31"
        value={edit @leave_on}
        on.input={apply_leave_on()}
      />
    </label>
    <label class="last">
      "Be home on"
      <input
        type="date"
        min="2020-01-01"
        max="2099-12-31"
        value={edit @home_on}
        on.input={apply()}
      />
    </label>
    if @problem is some(problem) {
      <p class="problem" role="alert">"{problem} The lists still show your last search."</p>
    }
  </div>
}

view Cities() {
  for airport in Airport.all {
    <option value={airport.name}>"{airport.city} ({airport.code()})"</option>
  }
}

fn as_search(home: Airport, destination: Airport, first: time.Date?, last: time.Date?) -> Search? {
  Search { home, destination, leave_day: try first?.day_number(), home_day: try last?.day_number() }
}
