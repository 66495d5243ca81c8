// Decides where on a canvas the speakers' names go.
import ../rules/point { Point }
import ../rules/speaker { Speaker }
import ./space { Space }

// A speaker as it's drawn. `side` is 1 if its name would like to be on its right, and otherwise -1.
pub data Figure { speaker: Speaker, at: Point, radius: F64, side: F64, name_size: Point }

pub data Name { speaker: Speaker, space: Space }

pub fn Figure.space(self) -> Space { Space { center: @at, size: Point(1.5, 1.3) * @radius } }

// Whether any of it may be on a canvas of this size.
fn Figure.is_shown(self, canvas: Point) -> Bool {
  -@radius < @at.x < canvas.x + @radius and -@radius < @at.y < canvas.y + @radius
}

// Where its name may go.
fn Figure.spots(self) -> List<Space> {
  [@side, -@side].map(side => Space {
    center: @at + Point(side * (@radius + @name_size.x / 2.0), 0.0),
    size: @name_size,
  })
}

pub fn place_names(luna: Figure, others: [Figure], canvas: Point) -> List<Name> {
  // Whenever Luna is in the picture, so is her name.
  claim if luna.is_shown(canvas) {
    any name in result { name.speaker == luna.speaker }
  }

  // No name lies on another.
  claim every later in 0..result.size {
    every earlier in 0..later { not result[earlier].space.overlaps(result[later].space) }
  }

  // Anyone else is left out only if other names have taken every spot around them.
  claim every figure in others {
    if figure.is_shown(canvas) and not result.any(name => name.speaker == figure.speaker) {
      every spot in figure.spots() {
        any name in result { name.space.overlaps(spot) }
      }
    }
  }

  var names = List<Name>(), taken = List<Space>()
  for figure in others + [luna] {
    if figure.spots().first_where(spot => not taken.any(it => it.overlaps(spot))) is some(space) {
      names.push(Name { speaker: figure.speaker, space })
      taken.push(space)
    }

    taken.push(figure.space())
  }

  names
}
