// Who gets the reply, or the wedding.
import ./speaker { Speaker }

// Whoever is named most often. A tie goes to Luna if she's in it, and otherwise to whichever of the
// tied is named first.
pub fn favorite_of(named: [Speaker]) -> Speaker? {
  claim if result is some(winner) { is_favorite(winner, named) } else { named.is_empty() }

  // Nobody wins who wasn't named, and nobody takes Luna's place without outdoing her.
  claim if result is some(winner) {
    named.has(winner) and (winner == :luna or times(winner, named) > times(:luna, named))
  }

  most = try named.map(speaker => named.count(it => it == speaker)).max()
  if named.count(it => it == :luna) == most { return :luna }
  named.first_where(speaker => named.count(it => it == speaker) == most)
}

pub spec fn times(speaker: Speaker, named: [Speaker]) -> Int { named.count(it => it == speaker) }

pub spec fn is_favorite(winner: Speaker, named: [Speaker]) -> Bool {
  named.has(winner) and every place, other in named {
    times(other, named) <= times(winner, named)
      and if times(other, named) == times(winner, named) and winner != :luna {
        other != :luna and named[..place + 1].has(winner)
      }
  }
}

expect favorite_of([]) is none
expect favorite_of([:luna, :gerald, :gerald]) == :gerald
expect favorite_of([:gerald, :gerald, :luna, :luna]) == :luna
expect favorite_of([:luna, :lavender, :gerald, :gerald, :lavender]) == :lavender
