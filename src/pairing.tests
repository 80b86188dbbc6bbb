import random

// The claim only says that no pair is worth more, which an invented worth would keep.
test "the pair is separate, and is worth as much as the best of them all" (seed: u32) {
  var rng = random.new(seed)
  line_groups = 1 << rng.below(6)
  blocked = List<Mask>.filled_by(rng.below(5), _ => rng.below(line_groups))
  by_lines = List<Score>.filled_by(line_groups, _ => rng.below(50))
  by_parcels = List<Score>.filled_by(1 << blocked.size, _ => rng.below(50))
  var pairs = List<Pair>()
  for lines, goods in by_lines {
    for parcels, fees in by_parcels {
      if every k, group in blocked { (parcels >> k) & 1 == 0 or group & lines == 0 } {
        pairs.push(Pair { lines, parcels, worth: goods + fees })
      }
    }
  }

  best = best_pair(by_lines, by_parcels, blocked)
  expect pairs.has(best) and pairs.all(pair => pair.worth <= best.worth)
}
