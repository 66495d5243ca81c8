// Finds which puffs are touching the moth's antennae.
import ./moth { Antenna, Moth, antenna_radius }
import ./puff { Puff, has_luna_first }

pub table Side | sign: F64 {
  left         | -1.0
  both         | 0.0
  right        | 1.0
}

// A puff, as it was at a tick when it touched one antenna or both.
pub data Touch { puff: Puff, side: Side, tick: Int }

pub table Side.includes(self, antenna: Antenna) -> Bool {
  :left  | :right => false
  :right | :left  => false
  _      | _      => true
}

// Whether some part of the puff is within reach of this antenna.
pub spec fn reaches(puff: Puff, moth: Moth, antenna: Antenna) -> Bool {
  opaque
  any knot in puff.knots {
    knot.distance_to(moth.antenna(antenna)) <= puff.radius + antenna_radius
  }
}

pub spec fn reaches_either(puff: Puff, moth: Moth) -> Bool {
  reaches(puff, moth, :left) or reaches(puff, moth, :right)
}

// Whether the puff was in this air, and reached just the antennae that the touch says it did.
pub spec fn is_real(touch: Touch, air: [Puff], moth: Moth) -> Bool {
  (any puff in air { identical(puff, touch.puff) })
    and reaches(touch.puff, moth, :left) == (touch.side != :right)
    and reaches(touch.puff, moth, :right) == (touch.side != :left)
}

// Whether none of them is made up, and no puff within reach is left out.
pub spec fn are_just_the_real_touches(
  touches: [Touch],
  air: [Puff],
  moth: Moth,
  tick: Int,
) -> Bool {
  (every touch in touches { touch.tick == tick and is_real(touch, air, moth) })
    and every puff in air {
      if reaches_either(puff, moth) {
        any touch in touches { identical(touch.puff, puff) }
      }
    }
}

// Whether any of Luna's touches come before everyone else's.
pub spec fn starts_with_luna(touches: [Touch]) -> Bool {
  every later in 0..touches.size {
    every earlier in 0..later {
      if touches[later].puff.is_from_luna() { touches[earlier].puff.is_from_luna() }
    }
  }
}

table side_of(is_on_left: Bool, is_on_right: Bool) -> Side? {
  true  | true  => :both
  true  | false => :left
  false | true  => :right
  false | false => none
}

pub fn find_touches(air: [Puff], moth: Moth, tick: Int) -> List<Touch> {
  claim are_just_the_real_touches(result, air, moth, tick)
  claim if has_luna_first(air) { starts_with_luna(result) }

  (left, right) = (moth.antenna(:left), moth.antenna(:right))
  air.filter_map(puff => {
    side = try side_of(puff.overlaps(left, antenna_radius), puff.overlaps(right, antenna_radius))
    Touch { puff, side, tick }
  })
}
