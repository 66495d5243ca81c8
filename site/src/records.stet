// Keeps the player's best arrivals in the browser.
import storage

import ./rules/bests { Bests, Percent }
import ./rules/flight { Flight }
import ./rules/night { Night }

live bests = storage.slot("records", Bests(), from_text: Bests.from_json)

pub fn best_on(night: Night) -> Percent? { @bests.value.best_on(night.name) }

// The first night on which the player hasn't yet arrived.
pub live next_night: Night? = Night.all.first_where(night => best_on(night) is none)

pub fn save_arrival(flight: Flight) { @bests.change(it => it.add_flight(flight)) }
