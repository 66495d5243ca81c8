// Decides where on a canvas the speakers' names go.
import ../rules/point { Point }
import ../rules/speaker { Speaker }
import ./space { Space }

// A speaker as it's drawn. `side` is 1 if its name would like to be on its right, and otherwise -1.
pub data Figure { speaker: Speaker, at: Point, radius: F64, side: F64, name_size: Point }

pub data Name { speaker: Speaker, space: Space }

pub fn Figure.space(self) -> Space { Space { center: @at, size: Point(1.5, 1.3) * @radius } }

// Whether any of it may be on a canvas of this size.
fn Figure.is_shown(self, canvas: Point) -> Bool {
  -@radius < @at.x < canvas.x + @radius and -@radius < @at.y < canvas.y + @radius
}

// The ways from a figure to the nearest edge or corner of its name, in radii, with the best first.
// They're mirrored for a name that would like to be on the left. Any step up or down puts the
// name's bottom or top edge there, and not its middle, so even 0.1 moves it by half its height too.
const directions = [
  (1.0, 0.0), (-1.0, 0.0), (1.0, -0.1), (1.0, 0.1), (-1.0, -0.1), (-1.0, 0.1), (0.0, -1.0),
  (0.0, 1.0), (0.7, -0.7), (0.7, 0.7), (-0.7, -0.7), (-0.7, 0.7),
]

// Where its name may go. A spot that the canvas's edge would cut off is moved in.
fn Figure.spots(self, canvas: Point) -> List<Space> {
  directions.map(((across, down)) => {
    way = Point(across * @side, down)
    half = @name_size / 2.0
    at = @at + way * @radius + Point(way.x.sign() * half.x, way.y.sign() * half.y)
    center = Point(at.x.clamp(half.x, canvas.x - half.x), at.y.clamp(half.y, canvas.y - half.y))
    Space { center, size: @name_size }
  })
}

// How far a spot comes within its radius. It's rounded, so that spots that just touch it are equal.
fn Figure.crowding_by(self, spot: Space) -> F64 {
  max(@radius - spot.distance_to(@at), 0.0).round_to(1)
}

// It's worst to crowd someone else, whose name it would seem to be, and next to hide this figure.
fn Figure.harm_of(self, spot: Space, figures: [Figure]) -> (F64, F64) {
  others = figures.filter(other => other.speaker != @speaker)
  (others.sum(other => other.crowding_by(spot)), @crowding_by(spot))
}

pub fn place_names(luna: Figure, others: [Figure], canvas: Point) -> List<Name> {
  // Whenever Luna is in the picture, so is her name.
  claim if luna.is_shown(canvas) { luna.is_named(result) }

  // No name lies on another.
  claim every later in 0..result.size {
    every earlier in 0..later { not result[earlier].space.overlaps(result[later].space) }
  }

  // Anyone else is left out only if other names have taken every spot around them.
  claim every figure in others { figure.is_named_or_crowded_out(result, canvas) }

  // Luna chooses first, while every spot is free.
  figures = [luna] + others
  var names = List<Name>()
  for done, figure in figures {
    invariant names.size <= done
    invariant if done > 0 and luna.is_shown(canvas) { luna.is_named(names) }
    invariant every i in 0..done { figures[i].is_named_or_crowded_out(names, canvas) }

    if not figure.is_shown(canvas) { continue }
    free = figure.spots(canvas).filter(spot => not names.any(name => name.space.overlaps(spot)))
    if free.min_by(spot => figure.harm_of(spot, figures)) is some(space) {
      names.push(Name { speaker: figure.speaker, space })
    }
  }

  names
}

spec fn Figure.is_named(self, names: [Name]) -> Bool {
  any name in names { name.speaker == @speaker }
}

spec fn Figure.is_named_or_crowded_out(self, names: [Name], canvas: Point) -> Bool {
  if @is_shown(canvas) and not @is_named(names) {
    every spot in @spots(canvas) {
      any name in names { name.space.overlaps(spot) }
    }
  }
}
