import ../rules/journeys { Journey }
import ../words

// A journey's airlines and stops, and whether it waits overnight.
pub view Route(journey: Journey) {
  "{words.airlines(journey)} · {words.stops(journey)}"
  if journey.has_overnight_wait() { <span class="overnight">" · overnight"</span> }
}
