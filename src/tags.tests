import random
import ../tests/samples

test "the lines that are found for a voucher are those that it covers" (seed: u32) {
  var rng = random.new(seed)
  lines = samples.lines(edit rng, rng.below(max_lines + 1))
  tags = Tags.of(lines)
  for voucher in samples.offers(edit rng, 10) {
    var covered = 0
    for i, line in lines { covered |= Int(voucher.covers(line)) << i }
    expect tags.covered_by(voucher) == covered
  }
}
