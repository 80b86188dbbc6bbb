// Why a lookup finds a name exactly when it has been added.
part of names

// Each name is in one bucket, with no empty one between that and the bucket that it hashes to.
spec fn is_table(entries: [Entry], buckets: [u32], shift: Shift, places: [Int]) -> Bool {
  buckets.size == 1 << (64 - shift)
    and places.size == entries.size
    and buckets.count(held => held != 0) == entries.size
    and entries.size < buckets.size
    and (every held in buckets { held <= entries.size })
    and (every b, entry in entries {
      every a in 0..b { entries[a].name != entry.name }
    })
    and every number, entry in entries {
      entry.digest == digest_of(entry.name.bytes)
        and 0 <= places[number] < buckets.size
        and buckets[places[number]] == number + 1
        and is_unbroken(buckets, home_of(entry.digest, shift), places[number])
    }
}

spec fn is_unbroken(buckets: [u32], from: Int, to: Int) -> Bool {
  every bucket, held in buckets {
    if is_on_the_way(from, bucket, to) { held != 0 }
  }
}

// A lookup that runs off the end goes on from the start.
spec fn is_on_the_way(from: Int, bucket: Int, to: Int) -> Bool {
  if from <= to { from <= bucket < to } else { from <= bucket or bucket < to }
}

proof fn wraps_around(bucket: Int, bits: Int) {
  require 0 <= bits <= 62, 0 <= bucket < 1 << bits
  claim (bucket + 1) & ((1 << bits) - 1) == if bucket + 1 == 1 << bits { 0 } else { bucket + 1 }
}

proof fn short_digests_are_exact(a: [u8], b: [u8]) {
  claim if a.size == b.size and a.size <= exact_size and digest_of(a) == digest_of(b) { a == b }
}
