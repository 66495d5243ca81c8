// Which stored letters are believed.
import ./answer { Answer, Word }
import ./night { Night }

// Anyone may have edited what's stored for a night, so it's only believed by way of this.
pub fn believed(stored: Answer?, night: Night) -> Answer? {
  claim if stored is some(letter) and is_letter_of(letter, night) {
    identical(result, stored)
  } else {
    result is none
  }

  letter = try stored
  is_real =
    letter.night == night and letter.is_sent and letter.heard().all(it => is_said(it, night))
  if is_real { letter } else { none }
}

spec fn is_letter_of(letter: Answer, night: Night) -> Bool {
  letter.night == night and letter.is_sent and every word in letter.heard() {
    any part in night.script().parts() {
      part.speaker == word.speaker and part.words().has(word.text)
    }
  }
}

fn is_said(word: Word, night: Night) -> Bool {
  night.script().parts().any(part => part.speaker == word.speaker and part.words().has(word.text))
}
