import icons { Icon }
import widgets/dialog { Dialog }
import ../rules/airports { Airport }
import ../rules/clock { Time }
import ../rules/journeys { Journey, Wait }
import ../rules/trips { Side, Trip }
import ../words

pub view Itinerary(trip: Trip, on.close) {
  <Dialog class="itinerary" aria-label="Itinerary" on.close={on.close()}>
    <header>
      <h2>"{trip.outbound.from().city} to {trip.outbound.to().city} and back"</h2>
      <button class="ghost icon" aria-label="Close" on.click={on.close()}>
        <Icon name={icons.x}/>
      </button>
    </header>
    <div class="legs">
      for side in Side.all { <Leg side={side} journey={trip.leg(side)}/> }
    </div>
    <dl class="stats">
      <div><dt>"Time there"</dt><dd>{words.duration(trip.minutes_there())}</dd></div>
      <div><dt>"Fares"</dt><dd>{words.dollars(trip.fares())}</dd></div>
      if trip.sole_airline() is some(airline) {
        <div>
          <dt>"All on {airline.title}, {airline.discount}% off"</dt>
          <dd class="success">"−{words.dollars(trip.discount())}"</dd>
        </div>
      }
      <div><dt>"Round trip"</dt><dd>{words.dollars(trip.price())}</dd></div>
    </dl>
  </Dialog>
}

view Leg(side: Side, journey: Journey) {
  <section>
    <h3>"{words.leg_title(side)} " <small>{words.duration(journey.minutes())}</small></h3>
    for i, flight in journey.flights key i {
      if i > 0 {
        <p class="change">{words.wait(Wait(journey.flights[i - 1], flight))}</p>
      }
      <div class="hop airline-{flight.airline.name}">
        <Stop airport={flight.from} time={flight.leaves}/>
        <p class="aboard">
          "{flight.airline.title} {flight.number} · {words.duration(flight.minutes())}"
          " · {words.dollars(flight.fare)}"
        </p>
        <Stop airport={flight.to} time={flight.lands}/>
      </div>
    }
  </section>
}

view Stop(airport: Airport, time: Time) {
  <p class="stop">
    <b>"{words.local_time(time)} "</b>
    "{airport.city} "
    <small>"{words.date(time.day())}, {words.utc_offset(time.offset)}"</small>
  </p>
}
