// The pinned trips, which are kept in the browser.
import json { Json }
import storage
import widgets/toasts
import ./rules/saved { find_trip }
import ./rules/trips { Trip }
import ./words

data Pins { ids: List<Text> = [] }
Pins is Json

live stored = storage.slot("pins", Pins {})

pub live trips = {
  var found = List<Trip>()
  for id in @stored.value.ids {
    if find_trip(id) is some(trip) and not found.has(trip) { found.push(trip) }
  }

  found
}

pub fn pin(trip: Trip) {
  id = trip.id()
  @stored.change(it => if not it.ids.has(id) { it.ids.push(copy id) })
}

pub fn unpin(trip: Trip) {
  @stored.change(it => it.ids.retain(id => find_trip(id) != trip))
}

pub action unpin_with_undo(trip: Trip) {
  overlap if running

  unpin(trip)
  notice = "Unpinned the {words.dollars(trip.price())} trip"
  if await toasts.show_with_button(notice, "Undo") { pin(trip) }
}
