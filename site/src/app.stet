import router
import widgets/toasts

import ./game
import ./letters
import ./records
import ./rules/answer { Answer }
import ./screens/arrival { Arrival }
import ./screens/flying { Flying }
import ./screens/our_letters { OurLetters }
import ./screens/title { Title }
import ./sound

// Nothing but an arrival can change a best, and nothing but sending can change a letter.
claim never uses Storage.set except [records.save_arrival, sound.toggle_muting, letters.keep]
claim before letters.keep(_) { Answer.send returned true }

// Back leaves the game, however many flights there have been.
claim never uses router.push
claim never uses router.step

view Page() {
  <main
    class="dark"
    on.pointerdown={sound.wake()}
    on.pointerup={sound.wake()}
    on.keydown={
      sound.wake()
      game.press_key(event)
    }
    on.keyup={game.release_key(event)}
  >
    match game.phase {
      :title => <Title/>
      :letters => <OurLetters/>
      :ready | :flying | :paused => <Flying/>
      :over => <Arrival/>
    }
    <toasts.ToastList/>
  </main>
}
