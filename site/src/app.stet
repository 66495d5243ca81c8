import ./game
import ./screens/arrival { Arrival }
import ./screens/flying { Flying }

view Page() {
  <main class="dark" on.keydown={game.press_key(event)} on.keyup={game.release_key(event)}>
    if game.phase == :over { <Arrival/> } else { <Flying/> }
  </main>
}
