import ./game
import ./screens/arrival { Arrival }
import ./screens/flying { Flying }
import ./screens/title { Title }

view Page() {
  <main class="dark" on.keydown={game.press_key(event)} on.keyup={game.release_key(event)}>
    match game.phase {
      :title => <Title/>
      :ready | :flying | :paused => <Flying/>
      :over => <Arrival/>
    }
  </main>
}
