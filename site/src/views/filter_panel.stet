import widgets/dialog { Sheet }
import widgets/range_slider { Range, Slider }
import ../finder { filter_by }
import ../rules/clock { minutes_per_day }
import ../rules/filters { Filters, Hours, LegHours, dinner_time }
import ../rules/trips { Side }
import ../words
import ./budget_field { BudgetField }

const stop_choices: List<(Int?, Text)> = [(0, "Nonstop"), (1, "Up to 1"), (none, "Any")]

pub view DinnerSwitch() {
  <label class="dinner">
    <span>
      <b>"Home by {words.day_name(finder.search.home_day)} dinner"</b>
      <small>" Land by {words.time_of_day(dinner_time)}"</small>
    </span>
    <input
      type="checkbox"
      role="switch"
      checked={finder.filters.is_home_by_dinner()}
      on.change={filter_by(finder.filters.with_home_by_dinner(checked))}
    />
  </label>
}

pub view FilterPanel() {
  live filters = finder.filters
  live hours_away = (finder.search.home_day - finder.search.leave_day + 1) * 24

  <div class="panel">
    for side in Side.all { <LegFilters side={side}/> }
    <section>
      <h3>"Stops each way"</h3>
      <div class="segmented" role="group" aria-label="Stops each way">
        for (most, label) in stop_choices key label {
          <button
            class="small"
            aria-pressed={@filters.max_stops == most}
            on.click={filter_by(Filters { ..@filters, max_stops: most })}
          >
            {label}
          </button>
        }
      </div>
      <label>
        <input
          type="checkbox"
          checked={@filters.avoids_overnight}
          on.change={filter_by(Filters { ..@filters, avoids_overnight: checked })}
        />
        "No overnight waits"
      </label>
      <label>
        <input
          type="checkbox"
          checked={@filters.needs_one_airline}
          on.change={filter_by(Filters { ..@filters, needs_one_airline: checked })}
        />
        "One airline throughout"
      </label>
    </section>
    <section>
      <h3>"Whole trip"</h3>
      <div>
        <p class="reading">
          "Time there "
          <b class.set={@filters.min_hours_there > 0}>
            if @filters.min_hours_there > 0 {
              "at least {@filters.min_hours_there}h"
            } else {
              "any"
            }
          </b>
        </p>
        <input
          type="range"
          aria-label="Least hours there"
          min="0"
          max={max(@hours_away, @filters.min_hours_there)}
          value={@filters.min_hours_there}
          on.input={filter_by(Filters { ..@filters, min_hours_there: value })}
        />
      </div>
      <BudgetField/>
    </section>
    <button class="small" disabled={@filters == Filters {}} on.click={filter_by(Filters {})}>
      "Clear filters"
    </button>
  </div>
}

pub view FilterSheet(on.close) {
  fn close() {
    on.close()
    budget_field.reset_and_warn_if_misread()
  }

  <Sheet side={:right} aria-label="Filters" on.close={close()}>
    <FilterPanel/>
    <button class="primary" on.click={close()}>
      if finder.lowest_price is none { "No trip fits. See why" } else { "See the journeys" }
    </button>
  </Sheet>
}

view LegFilters(side: Side) {
  live hours = finder.filters.hours(side)

  fn change(next: LegHours) { filter_by(finder.filters.with_hours(side, next)) }

  <section>
    <h3>"{words.leg_title(side)}, in local time"</h3>
    <HoursSlider
      label="Leave {finder.search.from(side).code()}"
      hours={@hours.leaves}
      on.slide={change(LegHours { ..@hours, leaves: value })}
    />
    <HoursSlider
      label="Land at {finder.search.to(side).code()}"
      hours={@hours.lands}
      on.slide={change(LegHours { ..@hours, lands: value })}
    />
  </section>
}

view HoursSlider(label: Str, hours: Hours, on.slide: Hours) {
  var range = Range { low: hours.earliest, high: hours.latest }

  task follow_the_filter {
    restart on hours

    @range = Range { low: hours.earliest, high: hours.latest }
  }

  <div on.input={on.slide(Hours { earliest: @range.low, latest: @range.high })}>
    <p class="reading">"{label} " <b class.set={hours != Hours {}}>{words.hours(hours)}</b></p>
    <Slider
      aria-label={label}
      low_label="{label}, earliest"
      high_label="{label}, latest"
      max={minutes_per_day}
      step={30}
      value={edit @range}
    />
  </div>
}
