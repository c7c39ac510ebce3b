import widgets/dialog { Dialog }
import ../rules/airports { Airport }
import ../rules/clock { Time }
import ../rules/journeys { Journey, Wait }
import ../rules/trips { Side, Trip }
import ../rules/weeks { Week }
import ../words
import ./dialog_header { DialogHeader }

pub view Itinerary(trip: Trip, on.move: Trip, on.close) {
  <Dialog class="itinerary" aria-label="Itinerary" on.close={on.close()}>
    <DialogHeader
      class="cities"
      title="{trip.outbound.from().city} to {trip.outbound.to().city} and back"
      on.close={on.close()}
    />
    <div class="weeks" role="group" aria-label="The same flights in another week">
      for week in Week.all {
        <WeekButton week={week} trip={trip} on.move={on.move(value)}/>
      }
    </div>
    <div class="legs">
      for side in Side.all { <Leg side={side} journey={trip.leg(side)}/> }
    </div>
    <dl class="stats">
      <div><dt>"Time there"</dt><dd>{words.duration(trip.minutes_there())}</dd></div>
      <div><dt>"Fares"</dt><dd>{words.dollars(trip.fares())}</dd></div>
      if trip.sole_airline() is some(airline) {
        <div>
          <dt>"All on {airline.title}, {airline.discount}% off"</dt>
          <dd class="success">"−{words.dollars(trip.discount())}"</dd>
        </div>
      }
      <div><dt>"Round trip"</dt><dd>{words.dollars(trip.price())}</dd></div>
    </dl>
  </Dialog>
}

view WeekButton(week: Week, trip: Trip, on.move: Trip) {
  live moved = week.move(trip)

  // A button that's really disabled would lose the keyboard's focus.
  <button
    class="week week-{week.name}"
    aria-disabled={@moved is none}
    on.click={if @moved is some(moved) { on.move(moved) }}
  >
    "{week.label} "
    if @moved is some(moved) {
      <small>"{words.dates(moved)} "</small>
      <b>{words.dollars(moved.price())}</b>
    } else {
      <small>"{words.dates(trip, days_later: week.days)} "</small>
      <i>"not available"</i>
    }
  </button>
}

view Leg(side: Side, journey: Journey) {
  <section>
    <h3>"{words.leg_title(side)} " <small>{words.duration(journey.minutes())}</small></h3>
    for i, flight in journey.flights key i {
      if i > 0 {
        <p class="change">{words.wait(Wait(journey.flights[i - 1], flight))}</p>
      }
      <div class="hop airline-{flight.airline.name}">
        <Stop airport={flight.from} time={flight.leaves}/>
        <p class="aboard">
          "{flight.airline.title} {flight.number} · {words.duration(flight.minutes())}"
          " · {words.dollars(flight.fare)}"
        </p>
        <Stop airport={flight.to} time={flight.lands}/>
      </div>
    }
  </section>
}

view Stop(airport: Airport, time: Time) {
  <p class="stop">
    <b>"{words.local_time(time)} "</b>
    "{airport.city} "
    <small>"{words.date(time.day())}, {words.utc_offset(time.offset)}"</small>
  </p>
}
