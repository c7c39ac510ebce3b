import icons { Icon }
import ../finder
import ../rules/axis { Axis }
import ../rules/journeys { Journey }
import ../rules/ordering { Order }
import ../rules/trips { Side }
import ../words
import ./day_strip { DayStrip }
import ./journey_row { JourneyRow }
import ./timeline { Ruler }

pub view JourneyList(side: Side, on.pick) {
  var order = Order.cheapest

  live offers = @order.sort(side, finder.board.list(side))
  live axis = Axis.around(@offers.map(offer => offer.leg(side)))
  live pick_at = @offers.find_where(offer => finder.board.picks.on(side) == offer.leg(side))
  live total = finder.board.choices.on(side).size
  live is_narrowed = finder.board.picks.on(side.other()) is not none

  fn toggle(journey: Journey) {
    if finder.board.picks.on(side) == journey {
      finder.unpick(side)
    } else {
      finder.pick(side, journey)
      on.pick()
    }

    // The other list has new rows and prices now, and its best are at the top.
    scroll_to_top(side.other())
  }

  <section class="leg" id={side.name} aria-label={words.leg_title(side)}>
    <header>
      <h2>
        <Icon name={if side == :outbound { icons.plane_takeoff } else { icons.plane_landing }}/>
        "{words.leg_title(side)} "
        <small>"{finder.search.from(side).city} to {finder.search.to(side).city}"</small>
      </h2>
      <p class="count" class.narrowed={@is_narrowed} role="status">
        "{@offers.size} of {@total.with_noun("journey", "journeys")}"
        if @is_narrowed { " with your {words.leg(side.other())}" }
      </p>
      <select
        aria-label="Order of the {words.leg(side)} list"
        value={edit @order}
        on.change={scroll_to_top(side)}
      >
        for choice in Order.all { <option value={choice.name}>{choice.label}</option> }
      </select>
    </header>
    <DayStrip side={side}/>
    <SetAside side={side}/>
    <div class="scroller" class.with-rows={@axis is not none} id="rows-{side.name}">
      if @axis is some(axis) {
        <div class="rulers">
          <Ruler axis={axis} airport={finder.search.from(side)}/>
          <Ruler axis={axis} airport={finder.search.to(side)}/>
        </div>
        <ul>
          for i, offer in @offers key offer.leg(side).id() {
            <JourneyRow
              side={side}
              offer={offer}
              axis={axis}
              is_below_pick={@pick_at is some(at) and at < i}
              on.choose={toggle(offer.leg(side))}
            />
          }
        </ul>
      }
    </div>
  </section>
}

// Says what became of a pick that the filters rule out.
view SetAside(side: Side) {
  journey = finder.wanted.on(side) else return

  if finder.board.picks.on(side) is none and finder.board.choices.on(side).has(journey) {
    <p class="set-aside" role="status">
      <span>
        "Your {words.day_and_time(journey.leaves())} {words.leg(side)} no longer fits. "
        "It comes back if the days and filters allow it again."
      </span>
      <button class="small" on.click={finder.unpick(side)}>"Forget it"</button>
    </p>
  }
}

fn scroll_to_top(side: Side) { Window.scroll("rows-{side.name}", 0, 0) }
