// The drawings. All that they show is also written out, so screen readers skip them.
import ../rules/airports { Airport }
import ../rules/axis { Axis, Span }
import ../rules/journeys { Journey }
import ../rules/trips { Trip }
import ../words

// One city's clock along an axis, with its nights shaded.
pub view Ruler(axis: Axis, airport: Airport) {
  <span class="ruler" aria-hidden="true">
    <b>{airport.code()}</b>
    <span class="sky">
      for i, night in axis.nights(airport) key i { <Piece at={night} class="night"/> }
      for tick in axis.ticks(airport) key tick.utc {
        is_midnight = tick.minute_of_day() == 0
        <span class="tick" class.midnight={is_midnight} style.left="{axis.percent(tick)}%">
          <span>
            if is_midnight { {words.short_day(tick.day())} } else { {words.local_time(tick)} }
          </span>
        </span>
      }
    </span>
  </span>
}

// A bar for each flight, in its airline's color, and a line for each wait.
pub view Track(axis: Axis, journey: Journey) {
  <span class="track" aria-hidden="true">
    for i, wait in journey.waits() key i {
      <Piece
        at={axis.span(wait.starts, wait.ends)}
        class="wait"
        class.overnight={wait.is_overnight()}
        data-tip={words.wait(wait)}
      >
        <span>{wait.airport.code()}</span>
      </Piece>
    }
    for i, flight in journey.flights key i {
      <Piece
        at={axis.span(flight.leaves, flight.lands)}
        class="flight airline-{flight.airline.name}"
        data-tip={words.flight(flight)}
      >
        <span>{flight.airline.title}</span>
      </Piece>
    }
  </span>
}

// A whole trip: the way out, the days and nights at the destination, and the way back.
pub view Ribbon(axis: Axis, trip: Trip) {
  (lands, leaves) = (trip.outbound.lands(), trip.inbound.leaves())
  stay = Axis { start: lands.utc, end: leaves.utc }

  <span class="ribbon" aria-hidden="true">
    <Piece at={axis.span(lands, leaves)} class="sky">
      if stay.shows_days() {
        for i, night in stay.nights(trip.outbound.to()) key i { <Piece at={night} class="night"/> }
      }
    </Piece>
    <Track axis={axis} journey={trip.outbound}/>
    <Track axis={axis} journey={trip.inbound}/>
  </span>
}

view Piece(at: Span, children: view(), ...span) {
  <span style.left="{at.left}%" style.width="{at.width}%" ...>children()</span>
}
