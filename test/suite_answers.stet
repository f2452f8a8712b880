// Checks the built code on charts like a real test suite's, and on generated images that span
// several bands. Unlike in the other tests, the bands really are scored on several cores here.

import chartdiff { Comparison, Image }
import parallel
import random
import /bench/drawing { Kind }
import /bench/suite { Change }
import /tests/agreement
import /tests/samples { Texture }

// Sums up every bit of the answers, in order.
fn fingerprint(comparisons: [Comparison]) -> u64 {
  var numbers = List<u64>()
  for comparison in comparisons {
    numbers.push(comparison.score.bits())
    for region in comparison.regions {
      box = region.box
      numbers.extend([u64(box.left), u64(box.top), u64(box.width), u64(box.height)])
      numbers.push(region.lowest_score.bits())
    }
  }

  var hash: u64 = 0
  for number in numbers {
    hash = (hash.rotate_left(23) ^ number) *% 0x9e37_79b9_7f4a_7c15
  }

  hash
}

// The plain version is too slow for the whole suite, so this is what the package answered when
// every pair was last checked against it by hand. It will change if the formula does, or the
// benchmark's drawings.
const suite_fingerprint: u64 = 0x5a10_796d_c7f2_a3cf

fn check_suite() {
  pairs = List.filled_by(suite.pair_count, number => suite.pair(number))
  in_turn = pairs.map(pair => chartdiff.compare(pair.before, pair.after))
  found = fingerprint(in_turn)
  Console.print("the suite's fingerprint is 0x{found.hex(16)}")
  if found != suite_fingerprint { panic("the suite's answers have changed") }

  at_once = parallel.map(pairs, pair => chartdiff.compare(pair.before, pair.after))
  if at_once != in_turn { panic("comparisons that run at once get other answers") }
}

fn check_small_charts() {
  (width, height) = (301, 140)
  for kind in Kind.all {
    for change in Change.all {
      plot = drawing.made_up(kind, width, height, 1)
      before = Image.new(width, height, plot.pixels())
      after = Image.new(width, height, suite.changed_pixels(plot, change, 2))
      if not agreement.holds(before, after, 0.98) { panic("failed: {kind}, {change.name}") }
    }
  }
}

fn check_generated_images() {
  for seed in 0..200 {
    var rng = random.new(seed)
    texture = Texture.all[seed % Texture.all.size]
    background = samples.textured(1 + rng.below(150), 1 + rng.below(150), texture, seed)
    before = samples.with_rectangles(background, rng.below(8), seed + 1)
    painted = samples.with_rectangles(before, rng.below(8), seed + 2)
    after = samples.speckled(painted, rng.below(40), seed + 3)
    threshold = 0.1 + 0.9 * rng.float()
    if not agreement.holds(before, after, threshold) { panic("failed: seed {seed}") }
  }
}

fn check_drifted_images() {
  for seed in 0..100 {
    var rng = random.new(seed)
    texture = Texture.all[seed % Texture.all.size]
    background = samples.textured(1 + rng.below(150), 1 + rng.below(150), texture, seed)
    before = samples.with_rectangles(background, rng.below(12), seed + 1)
    after = samples.speckled(samples.drifted(before, seed + 2), rng.below(10), seed + 3)
    ignored = samples.areas(before, rng.below(3), seed + 4)
    (threshold, tolerance) = (0.9 + 0.099 * rng.float(), 1 + rng.below(60))
    if not agreement.holds(before, after, threshold, ignored, tolerance) {
      panic("failed: drifted seed {seed}")
    }

    panel = samples.any_panel(before, seed + 5)
    areas = samples.areas(before, rng.below(3), seed + 6, panel)
    if not agreement.holds(before, after, threshold, areas, tolerance * rng.below(2), panel) {
      panic("failed: a panel of drifted seed {seed}")
    }
  }
}

fn main() {
  check_suite()
  check_small_charts()
  check_generated_images()
  check_drifted_images()
  Console.print("ok")
}
