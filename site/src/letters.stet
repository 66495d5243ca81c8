// Keeps each night's letter in the browser.
import storage

import ./rules/answer { Answer }
import ./rules/letter { Letter, believed, betrothed }
import ./rules/night { Night }
import ./rules/speaker { Speaker }

// Each has a slot of its own, so that neither damage to one nor a race between tabs costs another.
live hello = storage.slot<Answer?>("letter-hello", none)
live poem = storage.slot<Answer?>("letter-poem", none)
live apology = storage.slot<Answer?>("letter-apology", none)
live plan = storage.slot<Answer?>("letter-plan", none)
live question = storage.slot<Answer?>("letter-question", none)

pub fn letter_on(night: Night) -> Letter? {
  stored = match night {
    :hello => @hello.value
    :poem => @poem.value
    :apology => @apology.value
    :plan => @plan.value
    :question => @question.value
  }

  believed(stored, night)
}

pub live spouse: Speaker? = betrothed(Night.all.map(night => letter_on(night)?.replier()))

pub fn keep(take letter: Letter) {
  match letter.night {
    :hello => @hello.set(letter)
    :poem => @poem.set(letter)
    :apology => @apology.set(letter)
    :plan => @plan.set(letter)
    :question => @question.set(letter)
  }
}
