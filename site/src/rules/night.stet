// The five nights of the courtship, from the gentlest to the wildest.
import json { Json }

import ./scripts
import ./speaker { Speaker }

// `gustiness` scales how far the plumes swing from side to side.
pub table Night | title: Str     | weather: Str      | gustiness: F64 {
  hello         | "The Hello"    | "Barely a breeze" | 1.0
  poem          | "The Poem"     | "A wandering air" | 1.15
  apology       | "The Apology"  | "Unsettled"       | 1.3
  plan          | "The Plan"     | "Gusty"           | 1.45
  question      | "The Question" | "Half a gale"     | 1.6
}

pub Night is Json

pub fn Night.number(self) -> Int { Int(self) + 1 }

pub fn Night.next(self) -> Night? { Night.all.get(Int(self) + 1) }

// What one speaker says on a night, over and over, and their reply to an answer that seems to be
// meant for them.
pub data Part { speaker: Speaker, text: Text, reply: Text }

pub fn Part.lines(self) -> List<List<Text>> {
  @text.lines().map(line => line.split(' ').list().map(word => Text(word)))
}

pub fn Part.words(self) -> List<Text> { @lines().flat_map(line => line) }

// The admirer's message, and the parts of those who muddle it.
pub data Script { message: Part, meddlers: List<Part> }
  where message.speaker == :luna and are_other_voices(meddlers)

fn are_other_voices(parts: [Part]) -> Bool {
  every later in 0..parts.size {
    parts[later].speaker != :luna
      and every earlier in 0..later { parts[earlier].speaker != parts[later].speaker }
  }
}

pub fn Script.parts(self) -> List<Part> { [@message] + @meddlers }

pub fn Script.part_of(self, speaker: Speaker) -> Part? {
  claim if result is some(part) { part.speaker == speaker and @parts().has(part) }

  @parts().first_where(part => part.speaker == speaker)
}

pub fn Night.script(self) -> Script {
  match self {
    :hello => scripts.hello
    :poem => scripts.poem
    :apology => scripts.apology
    :plan => scripts.plan
    :question => scripts.question
  }
}
