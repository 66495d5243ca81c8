// The screen that follows a flight.
import ./map { GardenMap }

pub view Arrival() {
  <section class="arrival"><GardenMap/></section>
}
