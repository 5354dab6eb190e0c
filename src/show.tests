import random
import ./planning { expect_skated, show_of, trouble_of }
import ./referee

// Four skaters stand still for two seconds, skate a diagonal and back, and stand for two more.
fn diagonal_dance(supply: Int) -> Text {
  """
    pond 30 30 supply {supply} slots 2
    route out 12.005
      at 0 1 1
      at 2 1 1
      at 6 9 9
      at 10 1 1
    skater A red out
    skater B red out shift 5 0
    skater C red out shift 10 0
    skater D red out shift 15 0
    """
}

test "with power to spare, nothing is slowed" {
  expect show_of(diagonal_dance(4)).slow_passages().is_empty()
}

test "a weak supply slows just the passage that needs it" {
  planned = show_of(diagonal_dance(1))
  [passage] = planned.slow_passages() else panic("expected one passage")
  expect passage.start == 2000 and passage.end == 10_000 and 50 <= passage.percent < slow_percent

  expect_skated(diagonal_dance(1))

  // Longer ticks cost real time, but the dance's clock still moves a whole stride in each.
  expect planned.clocks[..600] == List.filled_by(600, i => u32(20 * (i + 1)))
}

const village: Str = embed "../examples/village.pond"
const snowflake: Str = embed "../examples/snowflake.pond"

test "the examples keep every rule" { expect_skated(each(village, snowflake)) }

test "the referee notices a table that was planned for other hardware" {
  planned = show_of(diagonal_dance(4))
  expect referee.broken_rule(diagonal_dance(1), planned) == "over the supply's limit"
  expect referee.broken_rule(diagonal_dance(4).replace("slots", "reach 4 slots"), planned)
    is not none
}

test "the referee notices a partner who's out of step" {
  later = diagonal_dance(4).replace("shift 15", "ahead 0.3 shift 15")
  expect referee.broken_rule(later, show_of(diagonal_dance(4))) == "out of step"
}

// Six skaters each wander at random in a square of their own, with `gap` coils between the squares.
fn six_wanderers(seed: u64, reach_tenths: Int, gap: Int) -> Text {
  var rng = random.new(seed)
  var text =
    "pond 64 64 supply {1 + rng.below(9)} reach {reach_tenths}e-1 slots {1 + rng.below(6)}\n"
  for skater in 0..6 {
    text.add("route r{skater} 2\n")
    for quarter in 0..4 {
      text.add("at {5 * quarter}e-1 {rng.below(3000)}e-3 {rng.below(3000)}e-3\n")
    }

    shift = "{1 + skater % 3 * (3 + gap)} {1 + skater / 3 * (3 + gap)}"
    text.add("skater s{skater} red r{skater} ahead {rng.below(2000)}e-3 shift {shift}\n")
  }

  text
}

type ReachTenths = Int where 13 <= it <= 40
type Gap = Int where 0 <= it <= 4

test "a dance with room to spare is never refused" (seed: u64, reach: ReachTenths) {
  expect_skated(six_wanderers(seed, reach, gap: 2 + 2 * reach.ceil_div(10)))
}

test "a crowded dance keeps every rule, or is refused for crowding" (
  seed: u64,
  reach: ReachTenths,
  gap: Gap,
) {
  crowded = six_wanderers(seed, reach, gap)
  expect trouble_of(crowded)?.cause is none | some(:collision(_, _) | :too_close(_, _))
}

test "no part of a route is left out, however quickly it's over" (seed: u64, reach: ReachTenths) {
  var rng = random.new(seed), waypoints = "", lap = 0
  for _ in 0..2 + rng.below(8) {
    waypoints.add("at {lap}e-3 {2000 + rng.below(1500)}e-3 {2000 + rng.below(1500)}e-3\n")
    lap += [5, 10, 20, 5 + rng.below(30)][rng.below(4)]
  }

  pond = "pond 7 7 supply 1 reach {reach}e-1 slots {1 + rng.below(6)}"
  text = "{pond}\nroute r {lap}e-3\n{waypoints}skater A red r ahead {rng.below(lap)}e-3"
  expect trouble_of(text)?.cause is none | some(:too_abrupt(_))
}

test "the report's totals are the table's" {
  planned = show_of(each(village, snowflake))
  Dance { pond, length, .. } = planned.dance
  var dancing = 0, settling = 0, pulse_count = 0, most_coils = 0
  opened = pulse_table.Table.open(planned.table_bytes)
  opened.each_tick((tick, pulses) => {
    slots = max(pulses.size, pond.slots)
    if tick > 0 and planned.clocks[tick - 1] == length {
      settling += slots
    } else {
      dancing += slots
    }

    pulse_count += pulses.size
    most_coils = max(most_coils, pulses.map(pulse => pulse.coil_count()).max() else 0)
  })

  played = seconds_text(20 * dancing / pond.slots)
  settled = seconds_text(20 * settling / pond.slots)
  expect planned.report()[..3] == [
    "{seconds_text(length)} of dance plays in {played}, and settles in {settled}",
    "{pulse_count.with_commas()} pulses in {opened.tick_count.with_commas()} ticks",
    "at most {most_coils} of the supply's {pond.supply} coils powered at once",
  ]
}

test "a second is slowed if it plays at under 90% of full tempo" {
  // With 9 slots, a delay of 1000 is a ninth of a second, which leaves exactly 90%.
  still = show_of("pond 2 2 supply 1 slots 9\nroute spot 4\nat 0 0 0\nskater A red spot")
  expect Show { ..still, delays: [1000, 1001, 0, 9000] }.slow_passages() == [
    Passage { start: 1000, end: 2000, percent: 89 },
    Passage { start: 3000, end: 4000, percent: 50 },
  ]
}

test "waiting for a sprinter is reported as slowing, though no tick runs long" {
  planned = show_of("pond 40 3 supply 1\nroute dash 2\nat 0 1 1\nat 1 38 1\nskater A red dash")
  ticks = 1 + planned.clocks.count(clock => clock < 2000)
  expect planned.slow_passages() == [Passage { start: 0, end: 2000, percent: 100 * 100 / ticks }]
}
