// The letters of "Our letters": which stored ones are believed, and whose wedding they lead to.
import ./answer { Answer, Word }
import ./favorite { favorite_of, times }
import ./night { Night }
import ./speaker { Speaker }

// Once it's sent, an answer is its night's letter. It has all that was heard, as well as the picks.
pub type Letter = Answer where it.is_sent

// Anyone may have edited what's stored for a night, so it's only believed by way of this.
pub fn believed(stored: Answer?, night: Night) -> Letter? {
  claim if stored is some(answer) and is_letter_of(answer, night) {
    identical(result, stored)
  } else {
    result is none
  }

  answer = try stored
  is_real =
    answer.night == night and answer.is_sent and answer.heard().all(it => is_said(it, night))
  if is_real { answer } else { none }
}

spec fn is_letter_of(answer: Answer, night: Night) -> Bool {
  answer.night == night and answer.is_sent and every word in answer.heard() {
    any part in night.script().parts() {
      part.speaker == word.speaker and part.words().has(word.text)
    }
  }
}

fn is_said(word: Word, night: Night) -> Bool {
  night.script().parts().any(part => part.speaker == word.speaker and part.words().has(word.text))
}

// `repliers` has whoever replied on each night, in the order of the nights.
pub fn betrothed(repliers: [Speaker?]) -> Speaker? {
  require repliers.size > 0
  claim (result is none) == repliers.has(none)

  // Nobody replied on more nights. A tie goes to Luna, or else to whoever replied on the latest.
  claim if result is some(spouse) {
    repliers.has(spouse) and every night, other in repliers {
      nights_of(other, repliers) <= nights_of(spouse, repliers)
        and if nights_of(other, repliers) == nights_of(spouse, repliers) and spouse != :luna {
          other != :luna and repliers[night..].has(spouse)
        }
    }
  }

  var latest_first = List<Speaker>()
  for night, replier in reverse repliers {
    invariant latest_first.size == repliers.size - night
    invariant every i, speaker in latest_first { repliers[repliers.size - 1 - i] == speaker }
    invariant every speaker: Speaker {
      times(speaker, latest_first) == nights_of(speaker, repliers[night..])
    }

    latest_first.push(try replier)
  }

  prove every night, replier in repliers { replier == latest_first[repliers.size - 1 - night] }
  favorite_of(latest_first)
}

spec fn nights_of(replier: Speaker?, repliers: [Speaker?]) -> Int {
  repliers.count(it => it == replier)
}
