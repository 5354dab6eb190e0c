// Draws dances that have just one fault each, and come close to the other two, to see that a
// refusal gives the right reason. Lengths here are in thousandths of a coil.
import random
import ./planning { trouble_of }
import ./random_dances { ReachThousandths }

fn pair_on(reach: Int, routes: Str) -> Text {
  "pond 30 12 supply 2 reach {reach}e-3\n{routes}\nskater A red a\nskater B red b"
}

// A goes along the top edge in four seconds, and curves off the pond by an eighth of `depth`.
fn along_the_edge(depth: Int) -> Text {
  "route a 16\nat 0 2 0\nat 4 22 0\nat 8 22 {depth}e-3\nat 12 2 {depth}e-3\n"
}

// This is as far apart as README.md asks skaters to stay, or a little more.
fn enough_room(reach: Int, edit rng: random.Rng) -> Int { reach + 1250 + rng.below(1000) }

test "a skater in the way is blamed, and not a slight curve off the pond" (
  seed: u64,
  reach: ReachThousandths,
) {
  var rng = random.new(seed)
  in_the_way = "route b 16\nat 0 {10_000 + rng.below(6000)}e-3 {rng.below(500)}e-3"
  text = pair_on(reach, along_the_edge(rng.below(1500)) + in_the_way)
  expect trouble_of(text)?.cause is some(:too_close("A", "B") | :collision("A", "B"))
}

test "a wide curve off the pond is blamed, and not a neighbor" (
  seed: u64,
  reach: ReachThousandths,
) {
  var rng = random.new(seed)
  beside = "route b 16\nat 0 {rng.below(8000)}e-3 {enough_room(reach, edit rng)}e-3"
  text = pair_on(reach, along_the_edge(3000 + rng.below(8000)) + beside)
  expect trouble_of(text)?.cause == :off_pond("A")
}

test "a leap is blamed, and not a neighbor or the edge" (seed: u64, reach: ReachThousandths) {
  var rng = random.new(seed)
  (x, y) = (rng.below(3000), rng.below(2) * rng.below(3000))
  (from, to) = ("{x}e-3 {y}e-3", "{x + 700 + rng.below(20_000)}e-3 {y}e-3")
  leap = "route a 4\nat 0 {from}\nat 1 {from}\nat 1.001 {to}\nat 2 {to}\n"
  beside = "route b 4\nat 0 {x}e-3 {y + enough_room(reach, edit rng) + 450}e-3"
  text = pair_on(reach, leap + beside)
  expect trouble_of(text)?.cause == :too_abrupt("A")
}
