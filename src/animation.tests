import ./dance_file
import ./gif_reader { Movie }

fn movie_of(planned: Show) -> Movie {
  var file = List<u8>()
  film(planned, bytes => file.extend(bytes))
  gif_reader.decode(file)
}

// Returns the mean position of a color that only one skater wears.
fn center_of(color: Color, pixels: [u8], width: Int) -> (Int, Int) {
  var count = 0, sum_x = 0, sum_y = 0
  for index, pixel in pixels {
    if pixel != Int(color) { continue }
    count += 1
    sum_x += index % width
    sum_y += index / width
  }

  (sum_x / count, sum_y / count)
}

test "each frame shows the skaters where the pulses have taken them, in real time" {
  // With one slot and one coil at a time, the two skaters slow each other.
  text = """
    pond 5 6 supply 1 slots 1
    route line 2
      at 0 1 1
      at 1 3 1
    skater Ada green line
    skater Ben blue line shift 0 4
    """
  planned = Show.plan(dance_file.parse(text))
  movie = movie_of(planned)

  var rink = Scene.new(planned).ice, by_slot = List<List<Point>>()
  Table.open(planned.table_bytes).each_tick(
    (_, pulses) => for slot in 0..max(pulses.size, 1) {
      rink.play(pulses.get(slot) else Pulse {}, (_, _) => {})
      by_slot.push(rink.skaters.map(skater => skater.position))
    }
  )

  expect by_slot.size > planned.clocks.size and movie.frames.size == by_slot.size.ceil_div(2)
  for frame, pixels in movie.frames {
    for index, color in [Color.green, Color.blue] {
      (x, y) = pixel_of(by_slot[2 * frame][index])
      (coat_x, coat_y) = center_of(color, pixels, movie.width)

      // The coat's middle is about 16 pixels above the skates.
      expect (coat_x - x).abs() <= 2 and (coat_y + 16 - y).abs() <= 2
    }
  }
}

test "the shortest dance has a frame" {
  text = "pond 2 2 supply 1\nroute spot 0.001\nat 0 0 0\nskater Ada red spot"
  expect movie_of(Show.plan(dance_file.parse(text))).frames.size == 1
}

test "every coat is drawn in the color of its name" (coat: Coat) {
  expect color_of(coat).name == coat.name
}
