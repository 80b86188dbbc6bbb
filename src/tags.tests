import random
import ../tests/samples

test "a voucher's eligible lines are those that it covers" (seed: u32) {
  var rng = random.new(seed)
  lines = samples.lines(edit rng, rng.below(max_lines + 1))
  tags = Tags.of(lines)
  for voucher in samples.offers(edit rng, 10) {
    var covered = 0
    for i, line in lines { covered |= Int(voucher.covers(line)) << i }
    expect tags.eligible_for(voucher) == covered
  }
}
