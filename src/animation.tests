import random
import ./gif_reader { Movie }
import ./plain_dance { Place }
import ./planning { show_of }
import ./referee { Slot }

fn movie_of(planned: Show) -> Movie {
  var file = List<u8>()
  film(planned, bytes => file.extend(bytes))
  gif_reader.decode(file)
}

// Returns the mean position of a color that only one skater wears.
fn center_of(color: Color, pixels: [u8], width: Int) -> (Int, Int) {
  var count = 0, sum_x = 0, sum_y = 0
  for index, pixel in pixels {
    if pixel != Int(color) { continue }
    count += 1
    sum_x += index % width
    sum_y += index / width
  }

  (sum_x / count, sum_y / count)
}

test "the shortest dance has a frame" {
  text = "pond 2 2 supply 1\nroute spot 0.001\nat 0 0 0\nskater Ada red spot"
  expect movie_of(show_of(text)).frames.size == 1
}

test "every coat is drawn in the color of its name" (coat: Coat) {
  expect color_of(coat).name == coat.name
}

// Three skaters on a pond that isn't square. Two share pulses, which powers harmless crossings, and
// the third has to take turns with them, which slows the dance.
const trio = """
  pond 11 7 supply 4 slots 1
  route line 2
    at 0 1 1
    at 1 3 1.5
  skater Ada green line
  skater Ben blue line shift 6 4
  skater Cleo pink line shift 0 4
  """

// The slots that were played since the frame before, and how things stood after the last of them.
data Exposure { slots: List<Slot>, places: List<Place>, clock: Int }

// Cuts the referee's replay into frames of 40 ms. The film is a loop, so the slots that come after
// its last frame belong to its first.
fn exposures_of(text: Str, planned: Show) -> List<Exposure> {
  replay = referee.slots_of(text, planned)
  var exposures = List<Exposure>(), slots = List<Slot>()
  for index, (slot, clock) in replay {
    slots.push(slot)
    if index % (2 * planned.dance.pond.slots) == 0 {
      exposures.push(Exposure { slots: replace(edit slots, []), places: slot.places, clock })
    }
  }

  exposures[0].slots.append(slots)
  exposures
}

fn pixel_at(place: Place) -> (Int, Int) {
  (left, top) = pixel_of(Point {})
  x = (20.0 * place.x).floor().to_int() else panic("it's on the pond")
  y = (20.0 * place.y).floor().to_int() else panic("it's on the pond")
  (left + x, top + y)
}

fn Exposure.has_figure_over(self, x: Int, y: Int) -> Bool {
  @places.any(place => {
    (skates_x, skates_y) = pixel_at(place)
    (x - skates_x).abs() <= 13 and -28 <= y - skates_y <= 4
  })
}

fn Movie.color(self, frame: Int, pixel: (Int, Int)) -> Color {
  Color.all[@frames[frame][pixel.1 * @width + pixel.0]]
}

fn trio_with(slots: Int) -> Text { trio.replace("slots 1", "slots {slots}") }

test "each frame lights just the coils that the table powers, by what they do" {
  text = trio_with(each(1, 3))
  planned = show_of(text)
  (movie, exposures) = (movie_of(planned), exposures_of(text, planned))
  expect movie.delays_ms == exposures.map(_ => 40)

  var seen = Set<Color>()
  for frame, exposure in exposures {
    before = exposures[(frame - 1).floor_mod(exposures.size)]
    for row in 0..7 {
      for column in 0..11 {
        (x, y) = pixel_at(Place { x: F64(column), y: F64(row) })
        color = movie.color(frame, (x, y))
        if exposure.has_figure_over(x, y) or color is :track | :old_track { continue }

        expected: Color = if exposure.slots.any(slot => slot.tugging.has((column, row))) {
          :amber
        } else if exposure.slots.any(slot => slot.powered.has((column, row))) {
          :ghost
        } else if before.slots.any(slot => slot.tugging.has((column, row))) {
          :fading
        } else {
          :ice_shine
        }

        expect color == expected
        _ = seen.add(color)
      }
    }
  }

  expect seen.size == 4
}

// One light is clear of everyone, one is on a route, and one is beside a route.
const lights = [(10, 0), (2, 1), (8, 4)]

fn trio_with_lights(slots: Int) -> Text {
  trio_with(slots) + lights.map(((column, row)) => "\nlight {column} {row}").join("")
}

// Returns the slots of the 40 ms up to a frame. The table repeats, so for the first frame those are
// mostly from its end.
fn slots_before(frame: Int, replay: [(Slot, Int)], slots: Int) -> List<Slot> {
  List.filled_by(2 * slots, back => replay[(2 * slots * frame - back).floor_mod(replay.size)].0)
}

test "a light glows in just the frames in which the table powers its coil" {
  text = trio_with_lights(each(1, 3))
  planned = show_of(text)
  movie = movie_of(planned)
  replay = referee.slots_of(text, planned)
  var seen = Set<(Color, Color)>()
  for frame, exposure in exposures_of(text, planned) {
    slots = slots_before(frame, replay, planned.dance.pond.slots)
    for row in 0..7 {
      for column in 0..11 {
        (x, y) = pixel_at(Place { x: F64(column), y: F64(row) })
        (middle, halo) = (movie.color(frame, (x, y)), movie.color(frame, (x + 4, y + 4)))
        if exposure.has_figure_over(x, y) or exposure.has_figure_over(x + 4, y + 4) { continue }
        if [middle, halo].any(color => color is :track | :old_track) { continue }

        coil = (column, row)
        glows = lights.has(coil) and slots.any(slot => slot.powered.has(coil))
        expect halo == if glows { Color.window } else { Color.ice_shine }
        if glows {
          is_tugging = slots.any(slot => slot.tugging.has(coil))
          expect middle == if is_tugging { Color.amber } else { Color.snow }
        }

        if lights.has(coil) { _ = seen.add((middle, halo)) }
      }
    }
  }

  expect seen.has((:snow, :window)) and seen.has((:amber, :window))
  expect seen.has((:ice_shine, :ice_shine))
}

test "a glow is under the skaters and their tracks" {
  // No tick runs long or puts off a tug, so the lights make no difference to how Ada skates.
  text = "pond 9 4 supply 4\nroute line 3\nat 0 1 2\nat 1.5 7 2\nskater Ada green line\n"
  plain = movie_of(show_of(text))
  lit = movie_of(show_of("{text}light 4 2"))
  (x, y) = pixel_at(Place { x: 4.0, y: 2.0 })
  var covering = Set<Color>()
  expect lit.frames.size == plain.frames.size
  for frame in 0..lit.frames.size {
    patch = List.filled_by(19 * 19, i => (x - 9 + i % 19, y - 9 + i / 19))
    glows = patch.any(pixel => lit.color(frame, pixel) != plain.color(frame, pixel))
    for pixel in patch {
      color = plain.color(frame, pixel)
      if color is not (:track | :old_track | :shadow | :green | :ink | :steel) { continue }
      expect lit.color(frame, pixel) == color
      if glows { _ = covering.add(color) }
    }
  }

  expect covering.has(:track) and covering.has(:shadow)
}

test "each frame lights the lamps of just the drivers that were on" {
  text = trio_with(each(1, 3))
  planned = show_of(text)
  movie = movie_of(planned)
  for frame, exposure in exposures_of(text, planned) {
    powered = exposure.slots.flat_map(slot => slot.powered)
    for column in 0..11 {
      (x, _) = pixel_at(Place { x: F64(column), y: 0.0 })
      (_, y) = scenery.column_lamp(0, planned.dance.pond)
      expect (movie.color(frame, (x, y)) is :amber) == powered.any(coil => coil.0 == column)
    }

    for row in 0..7 {
      (x, _) = scenery.row_lamp(0)
      (_, y) = pixel_at(Place { x: 0.0, y: F64(row) })
      expect (movie.color(frame, (x, y)) is :amber) == powered.any(coil => coil.1 == row)
    }
  }
}

// With one slot and one coil at a time, the two skaters slow each other.
const slowed_pair = """
  pond 5 6 supply 1 slots 1
  route line 2
    at 0 1 1
    at 1 3 1
  skater Ada green line
  skater Ben blue line shift 0 4
  """

test "the film plays in real time, so ticks that run long take more frames" {
  planned = show_of(slowed_pair)
  slots = referee.slots_of(slowed_pair, planned).size
  expect slots > planned.clocks.size and movie_of(planned).frames.size == slots.ceil_div(2)
}

test "skaters and their tracks are where the referee has them, with no seam in the loop" {
  text = each(trio_with(1), trio_with(3), slowed_pair)
  planned = show_of(text)
  (movie, exposures) = (movie_of(planned), exposures_of(text, planned))
  var first_tracks = 0
  for frame, exposure in exposures {
    for index, color in [Color.green, Color.blue, Color.pink][..exposure.places.size] {
      (x, y) = pixel_at(exposure.places[index])
      (coat_x, coat_y) = center_of(color, movie.frames[frame], movie.width)

      // The coat's middle is about 16 pixels above the skates.
      expect (coat_x - x).abs() <= 2 and (coat_y + 16 - y).abs() <= 2

      earlier = pixel_at(exposures[(frame - 30).floor_mod(exposures.size)].places[index])
      if exposure.has_figure_over(earlier.0, earlier.1) { continue }
      expect movie.color(frame, earlier) is :track | :old_track
      first_tracks += Int(frame == 0)
    }
  }

  expect first_tracks > 0
}

test "the timeline follows the dance's clock, and is orange where it's slowed" {
  text = """
    pond 11 7 supply 1 slots 1
    route line 4
      at 0 1 1
      at 1 1 1
      at 2 5 1
      at 3 1 1
    skater Ada green line
    skater Ben blue line shift 0 4
    """
  planned = show_of(text)
  expect planned.slow_passages().map(passage => (passage.start, passage.end)) == [(1000, 3000)]

  movie = movie_of(planned)
  span = movie.width - 80
  for frame, exposure in exposures_of(text, planned) {
    dot = span * exposure.clock / 4000
    for x in 2..span - 2 {
      expected: Color = if (x - dot).abs() <= 5 {
        :horizon
      } else if span / 4 <= x < 3 * span / 4 {
        :orange
      } else {
        :snow_shadow
      }

      expect movie.color(frame, (40 + x, movie.height - 18)) == expected
    }
  }
}

test "the film loops forever" {
  var file = List<u8>()
  film(show_of(trio), bytes => file.extend(bytes))
  expect file.contains(concat(["NETSCAPE2.0", [3, 1, 0, 0, 0]]))
}

test "a skater faces the way that it's going" {
  text = "pond 6 3 supply 1\nroute line 4\nat 0 1 1\nat 2 4 1\nskater Ada green line"
  movie = movie_of(show_of(text))

  // Its eye is toward the front of its head, which is 21 pixels above the skates.
  (frame, heading) = each((25, 1), (75, -1))
  (x, _) = center_of(:green, movie.frames[frame], movie.width)
  (_, y) = pixel_at(Place { x: 0.0, y: 1.0 })
  eye = List
    .filled_by(21, i => i - 10)
    .first_where(offset => movie.color(frame, (x + offset, y - 21)) is :ink)
  expect eye is some(offset) and offset.sign() == heading
}

// Returns the frames in which there's no glow around a coil.
fn dark_frames(movie: Movie, column: Int, row: Int) -> List<Int> {
  (x, y) = pixel_at(Place { x: F64(column), y: F64(row) })
  frames = List.filled_by(movie.frames.size, frame => frame)
  frames.filter(frame => movie.color(frame, (x + 4, y + 4)) is not :window)
}

test "a light that's powered in every tick glows in the first frame too" {
  text = """
    pond 12 8 supply 1
    route spot 1
      at 0 2.3 2.3
    skater Ada red spot
    skater Ben blue spot shift 4.9 0
    light 11 7
    """
  movie = movie_of(show_of(text))
  expect movie.frames.size == 38 and dark_frames(movie, 11, 7) == []
}

test "a light is only dark in a frame if the 40 ms up to it pass without its pulse" (seed: u64) {
  var rng = random.new(seed)
  slots = [1, 2, 3, 4, 9][rng.below(5)]
  var text =
    "pond 9 6 supply {1 + rng.below(2)} slots {slots}\nroute spot {1 + rng.below(200)}e-3\n"
      + "at 0 {rng.below(2) * rng.below(1000)}e-3 {rng.below(2) * rng.below(1000)}e-3\n"
      + "skater Ada red spot\nskater Ben blue spot shift 4 0\n"
  columns = List.filled_by(1 + rng.below(5), i => 2 * i)
  for column in columns { text.add("light {column} 5\n") }

  planned = show_of(text)
  (movie, replay) = (movie_of(planned), referee.slots_of(text, planned))
  for column in columns {
    unpowered = List.filled_by(movie.frames.size, frame => frame).filter(frame => {
      not slots_before(frame, replay, slots).any(slot => slot.powered.has((column, 5)))
    })

    expect dark_frames(movie, column, 5) == unpowered
  }
}
