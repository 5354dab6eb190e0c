// Films a show in real time. The skaters are simulated afresh from the bytes of the pulse table, so
// the film shows what the table does, and not what the planner meant it to do.
import ./canvas { Canvas, Color }
import ./coils { Coil, CoilSet, Pulse, each_line }
import ./dance { Coat }
import ./geometry { Point }
import ./gif
import ./ice { Ice }
import ./pond { Pond, tick_ms }
import ./pulse_table { Table }
import ./show { Show }
import ./scenery { pixel_of }

const ticks_per_frame = 2
const track_frames = 40
const stride_frames = 12
const timeline_margin = 40

// Passes the GIF to `add`, a piece at a time.
pub fn film<E>(planned: Show, add: fn([u8]) fails E) {
  backdrop = draw_backdrop(planned)
  var picture = copy backdrop
  var encoder = gif.Encoder.new(u16(picture.width), u16(picture.height), ticks_per_frame * tick_ms)
  add(encoder.header(canvas.palette()))

  // The first time around isn't filmed. It leaves the tracks that the film has to start with, for
  // its loop to have no seam.
  var scene = Scene.new(planned)
  scene.replay(planned, _ => {})
  scene.replay(planned, moment => {
    picture.copy_from(backdrop)
    moment.draw(planned, edit picture)
    add(encoder.frame(picture.pixels))
  })

  add(gif.trailer)
}

type Scene {
  ice: Ice,
  figures: List<Figure>,
  frame: Int = 0,
  clock: Int = 0,

  // The latest slots, oldest first. When a frame is drawn, they're a whole frame's time.
  recent: List<Firing> = [],

  // How many of them have been played since the last frame. That's all of them, except at the first
  // frame, which can follow the film's last much sooner.
  fresh_count: Size = 0,

  cooling: List<Coil> = [],  // The coils that were tugging in the last frame.
}

// One slot's pulse, and the coils of it that pulled a skater.
type Firing { pulse: Pulse, tugging: List<Coil> = [] }

// How a Skater is drawn, which has no effect on where it goes. The track has the pixel where it was
// in each recent frame, oldest first.
type Figure { track: Deque<(Int, Int)> = Deque(), faces_left: Bool = false }

fn Scene.new(planned: Show) -> Scene {
  dance = planned.dance
  Scene {
    ice: Ice.new(dance.pond, dance.dancers.map(dancer => dancer.home(dance.pond))),
    figures: dance.dancers.map(_ => Figure {}),
  }
}

// Plays the whole table once, and calls on_frame whenever a frame is due.
fn Scene.replay<E>(edit self, planned: Show, on_frame: fn(Scene) fails E) {
  pond = planned.dance.pond
  frame_slots = ticks_per_frame * pond.slots
  var slots_played = 0
  opened = Table.open(planned.table_bytes) catch _ { panic("the planner wrote a bad table") }
  opened.each_tick((tick, pulses) => pond.each_slot(pulses, pulse => {
    var firing = Firing { pulse }
    @ice.play(pulse, (_, coil) => firing.tugging.push(coil))
    @recent.push(firing)
    @fresh_count += 1
    if slots_played % frame_slots == 0 {
      if @recent.size > frame_slots { @recent.remove_range(0, @recent.size - frame_slots) }
      @clock = planned.clocks[tick]
      @follow_skaters()
      on_frame(self)
      @cooling = @fresh().flat_map(each => each.tugging)
      @fresh_count = 0
      @frame += 1
    }

    slots_played += 1
  })) catch pulse_table.Damaged(_) {
    panic("the planner wrote a bad table")
  }
}

fn Scene.fresh(self) -> [Firing] { @recent.last_items(@fresh_count) }

fn Scene.follow_skaters(edit self) {
  for index, edit figure in @figures {
    (x, y) = pixel_of(@ice.skaters[index].position)
    figure.track.push_back((x, y))
    if figure.track.size > track_frames { _ = figure.track.pop_front() }

    // It looks back a few frames, so that a wobble doesn't spin the figure around.
    (earlier_x, _) = figure.track[max(figure.track.size - 4, 0)]
    if (x - earlier_x).abs() > 1 { figure.faces_left = x < earlier_x }
  }
}

// The timeline under the pond marks the passages that are slowed.
fn draw_backdrop(planned: Show) -> Canvas {
  var picture = scenery.draw(planned.dance.pond)
  (left, y) = timeline_pixel(0, planned, picture)
  picture.rounded_rectangle(left, y - 2, picture.width - 2 * timeline_margin, 5, 2, :snow_shadow)
  for passage in planned.slow_passages() {
    (start, _) = timeline_pixel(passage.start, planned, picture)
    (end, _) = timeline_pixel(passage.end, planned, picture)
    picture.rectangle(start, y - 2, max(end - start, 1), 5, :orange)
  }

  picture
}

fn timeline_pixel(time: Int, planned: Show, picture: Canvas) -> (Int, Int) {
  span = picture.width - 2 * timeline_margin
  (timeline_margin + span * time / planned.dance.length, picture.height - 18)
}

fn Scene.draw(self, planned: Show, edit picture: Canvas) {
  for coil in @cooling { draw_spot(coil, 4, :fading, edit picture) }
  for firing in @fresh() { draw_pulse(firing.pulse, planned.dance.pond, edit picture) }
  for firing in @fresh() {
    for coil in firing.tugging { draw_spot(coil, 4, :amber, edit picture) }
  }

  @draw_lights(planned.dance.lights, edit picture)
  for figure in @figures { figure.draw_track(edit picture) }

  back_to_front =
    List.filled_by(@figures.size, index => index).sorted_by(index => @ice.skaters[index].position.y)
  for index in back_to_front {
    is_pushing = (@frame / stride_frames + index) % 2 == 0
    @figures[index].draw(planned.dance.dancers[index].coat, is_pushing, edit picture)
  }

  (x, y) = timeline_pixel(@clock, planned, picture)
  picture.disc(x, y, 5, :horizon)
}

// Turns on the drivers' lamps, and puts a spot on every crossing that they power.
fn draw_pulse(pulse: Pulse, pond: Pond, edit picture: Canvas) {
  each_line(pulse.columns, column => {
    (x, y) = scenery.column_lamp(column, pond)
    picture.disc(x, y, 2, :amber)
  })

  each_line(pulse.rows, row => {
    (x, y) = scenery.row_lamp(row)
    picture.disc(x, y, 2, :amber)
    each_line(pulse.columns, column => draw_spot(Coil { column, row }, 2, :ghost, edit picture))
  })
}

// Lights show a whole frame's time and not just what's fresh, or a steady one could blink in the
// first frame. A glow covers its coil's spot, so that's drawn again if the coil is pulling a
// skater.
fn Scene.draw_lights(self, lights: CoilSet, edit picture: Canvas) {
  for Firing { pulse, .. } in @recent {
    each_line(pulse.rows, row => {
      each_line(
        pulse.columns & lights.rows[row],
        column => draw_glow(Coil { column, row }, edit picture),
      )
    })
  }

  for firing in @recent {
    for coil in firing.tugging {
      if lights.has(coil) { draw_spot(coil, 4, :amber, edit picture) }
    }
  }
}

// It only uses the village's colors, since a new one would change the palette of every film.
fn draw_glow(coil: Coil, edit picture: Canvas) {
  (x, y) = pixel_of(Point.of_coil(coil))
  picture.disc(x, y, 9, :skin)
  picture.disc(x, y, 7, :window)
  picture.rectangle(x - 5, y, 11, 1, :snow)
  picture.rectangle(x, y - 5, 1, 11, :snow)
  picture.disc(x, y, 2, :snow)
}

fn draw_spot(coil: Coil, radius: Int, color: Color, edit picture: Canvas) {
  (x, y) = pixel_of(Point.of_coil(coil))
  picture.disc(x, y, radius, color)
}

fn Figure.draw_track(self, edit picture: Canvas) {
  for index, (x, y) in @track {
    is_fresh = @track.size - index < track_frames / 2
    picture.rectangle(x - 1, y - 1, 2, 2, if is_fresh { :track } else { :old_track })
  }
}

fn Figure.draw(self, coat: Coat, is_pushing: Bool, edit picture: Canvas) {
  (x, y) = @track[@track.size - 1]
  is_moving = @track[max(@track.size - 4, 0)] != (x, y)
  picture.rounded_rectangle(x - 9, y - 2, 18, 6, 3, :shadow)
  art = if is_moving and is_pushing { pushing } else { gliding }
  picture.sprite(art, x, y + 2, color_of(coat), @faces_left)
}

table color_of(coat: Coat) -> Color {
  :red    => :red
  :orange => :orange
  :yellow => :yellow
  :green  => :green
  :blue   => :blue
  :purple => :purple
  :pink   => :pink
  :black  => :black
}

const gliding = """
  .....**......
  .....ccc.....
  ....ccccc....
  ....wffkf....
  ....wffff....
  ..yyyyyyy....
  .yy.ccccc....
  ...ccccccc...
  ..c.ccccc.c..
  ..f.ccccc.f..
  ...ccccccc...
  .....k.k.....
  .....k.k.....
  ....kk.kkk...
  ...========..
  """

const pushing = """
  ......**.....
  ......ccc....
  .....ccccc...
  .....wffkf...
  .yy..wffff...
  ..yyyyyyyy...
  ....ccccccc..
  ..ccccccc.ccf
  .f..ccccc....
  ...cccccc....
  ...ccccccc...
  =kkkk..k.....
  =k.....k.....
  =......kkk...
  ......=====..
  """
