// The pinned trips, which are kept in the browser.
import json { Json }
import storage
import widgets/toasts
import ./rules/saved { find_trip }
import ./rules/trips { Trip }

data Pins { ids: List<Text> = [] }
Pins is Json

live stored = storage.slot("pins", Pins {})

pub live trips = {
  var found = List<Trip>()
  for id in @stored.value.ids {
    if find_trip(id) is some(trip) and not found.has(trip) { found.push(trip) }
  }

  found
}

pub fn pin(trip: Trip) {
  id = trip.id()
  @stored.change(it => if not it.ids.has(id) { it.ids.push(copy id) })
}

pub fn unpin(trip: Trip) {
  @stored.change(it => it.ids.retain(id => find_trip(id) != trip))
}

pub action unpin_with_undo(trip: Trip) {
  restart if running

  unpin(trip)
  if await toasts.show_with_button("Trip unpinned", "Undo") { pin(trip) }
}
