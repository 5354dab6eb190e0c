import ./dance_file

// Four skaters stand still for two seconds, skate a diagonal and back, and stand for two more.
fn diagonal_show(supply: Int) -> Show {
  text = """
    pond 30 30 supply {supply} slots 2
    route out 12.005
      at 0 1 1
      at 2 1 1
      at 6 9 9
      at 10 1 1
    skater A red out
    skater B red out shift 5 0
    skater C red out shift 10 0
    skater D red out shift 15 0
    """
  Show.plan(dance_file.parse(text))
}

test "with power to spare, nothing is slowed" { expect diagonal_show(4).slow_passages().is_empty() }

test "a weak supply slows just the passage that needs it" {
  planned = diagonal_show(1)
  [passage] = planned.slow_passages() else panic("expected one passage")
  expect passage.start == 2000 and passage.end == 10_000 and 50 <= passage.percent < slow_percent

  // Longer ticks cost real time, but the dance's clock still moves a whole stride in each.
  expect planned.clocks[..600] == List.filled_by(600, i => u32(20 * (i + 1)))
}
