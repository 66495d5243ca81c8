import ../rules/flight { Flight }
import ../rules/garden { Garden }
import ../rules/night { Night }
import ./camera { Camera }
import ./lit { figure_reach }

// The size of the map in each window, from the smallest phones to a desktop.
table Screen | width: F64 | height: F64 {
  small      | 320.0      | 195.0
  small_side | 320.0      | 260.0
  phone      | 390.0      | 252.0
  phone_side | 405.0      | 328.0
  desktop    | 672.0      | 735.0
}

// Everyone as the map draws them, with Luna last. The names are as wide as a wide font's.
fn figures_in(garden: Garden, tick: Int, camera: Camera, canvas: Point) -> List<Figure> {
  garden.plumes().map(plume => Figure {
    speaker: plume.speaker,
    at: camera.to_screen(plume.source_at(tick), canvas),
    radius: figure_reach * max(0.62 / camera.zoom, 1.0).sqrt() * camera.zoom,
    side: if plume.slant > 0.0 { -1.0 } else { 1.0 },
    name_size: Point(6.0 + 8.5 * F64(plume.speaker.title.size), 16.0),
  })
}

// The top left and bottom right corners.
fn corners(name: Name) -> (Point, Point) {
  (name.space.center - name.space.size / 2.0, name.space.center + name.space.size / 2.0)
}

fn distance(name: Name, figure: Figure) -> F64 {
  (from, to) = corners(name)
  figure.at.distance_to(Point(figure.at.x.clamp(from.x, to.x), figure.at.y.clamp(from.y, to.y)))
}

// Everyone in the picture has a name, which is wholly in it, beside them, and on no other name.
fn expect_all_named(figures: [Figure], canvas: Point) -> List<Name> {
  names = place_names(figures[figures.size - 1], figures[..figures.size - 1], canvas)
  for figure in figures {
    outside =
      Point(max(-figure.at.x, figure.at.x - canvas.x), max(-figure.at.y, figure.at.y - canvas.y))
    is_in_picture = max(outside.x, outside.y) < figure.radius
    expect names.count(name => name.speaker == figure.speaker) == if is_in_picture { 1 } else { 0 }
    name = names.first_where(it => it.speaker == figure.speaker) else continue
    (from, to) = corners(name)
    expect name.space.size == figure.name_size and distance(name, figure) < 1.5 * figure.radius
    expect min(from.x, from.y) > -0.001 and max(to.x - canvas.x, to.y - canvas.y) < 0.001
    for other in names.filter(it => it.speaker != name.speaker).map(corners) {
      expect other.1.x <= from.x or to.x <= other.0.x or other.1.y <= from.y or to.y <= other.0.y
    }
  }

  names
}

fn expect_whole_garden_named(garden: Garden) {
  flight = Flight(garden)
  for screen in Screen.all {
    canvas = Point(screen.width, screen.height)

    // A rival is back where he began after 471 ticks.
    for tick in 0..471 by 20 {
      figures = figures_in(flight.garden, tick, Camera.over_all(flight, canvas), canvas)
      names = expect_all_named(figures, canvas)
      expect names.size == figures.size
      for name in names {
        own = figures.first_where(it => it.speaker == name.speaker) else panic("nobody's name")
        expect figures.all(other => distance(name, own) < distance(name, other) + 0.1)
      }
    }
  }
}

test "the whole garden names everyone, and no name is nearer someone else" (
  night: Night,
  seed: Int,
) {
  expect_whole_garden_named(Garden(night, seed))
}

test "so do gardens where three speakers stand close, or a long name meets the edge" {
  (night, seed) = each((Night.question, -15), (Night.question, 313), (Night.plan, 533))
  expect_whole_garden_named(Garden(night, seed))
}

test "with room for just one name, it's Luna's" {
  flight = Flight(Garden(:question, 13))
  canvas = Point(60.0, 20.0)
  figures = figures_in(flight.garden, 0, Camera.over_all(flight, canvas), canvas)
  expect figures.all(figure => figure.is_shown(canvas))
  expect place_names(figures[5], figures[..5], canvas).map(name => name.speaker) == [:luna]
}

test "a close-up names everyone in it, even at its edges" (night: Night, seed: Int, tick: u16) {
  garden = Garden(night, seed)
  for screen in Screen.all {
    canvas = Point(screen.width, screen.height)
    for across in -10..=10 {
      for down in 0..10 {
        at = garden.admirer.home + Point(F64(across), F64(down)) * 40.0
        _ = expect_all_named(figures_in(garden, tick, Camera.close_to(at, canvas), canvas), canvas)
      }
    }
  }
}
