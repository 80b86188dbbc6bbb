// Numbers the different tags or codes in a call. A wallet names the same few hundreds of times, and
// this table finds a short one in two multiplications, with no loop over its bytes.
import ./terms { max_count }

part proofs/names

// Two names of the same size, up to `exact_size`, are equal exactly when these are.
data Digest { front: u64, back: u64 }

const exact_size = 16

data Entry { name: Str, digest: Digest }

// A bucket holds 1 more than a name's number, or 0. At least seven in eight are empty.
pub type Names {
  entries: List<Entry>,
  buckets: List<u32>,
  shift: Shift,
  // The bucket of each entry.
  places: ProofOnly<List<Int>> = proof_only([]),
}
  claim is_table(@entries, @buckets, @shift, @places)

type Shift = Int where 2 <= it < 64

// The names, in the order of their numbers.
pub spec fn Names.all(self) -> [Str] {
  claim result.size == @entries.size
  claim every number, name in result { name == @entries[number].name }
  claim every b, name in result {
    every a in 0..b { result[a] != name }
  }

  @entries.map(entry => entry.name)
}

pub spec fn Names.room(self) -> Int { @buckets.size / 8 }

pub fn Names.with_room_for(count: Size) -> Names {
  proved require count <= max_count
  claim never panics
  claim result.all().size == 0 and result.room() >= count

  bits = count.bit_width() + 3
  var entries = List<Entry>()
  entries.reserve(count)
  Names { entries, buckets: List.filled(1 << bits, u32(0)), shift: 64 - bits }
}

// Returns the name's number. A new name gets the next one, counting from 0.
pub inline fn Names.add(edit self, name: Str) -> Size {
  from name
  require @entries.size < @buckets.size / 8
  proved require @all().size < max_count
  claim never panics
  claim result < @all().size and @all()[result] == name
  claim @all() == (old self).all() or @all() == (old self).all() + [name]
  claim @room() == (old self).room()

  digest = digest_of(name.bytes)
  bucket = @bucket_of(name, digest)
  if @buckets[bucket] == 0 {
    @entries.push(Entry { name, digest })
    @buckets[bucket] = u32(@entries.size)
    @places = proof_only(@places + [bucket])
  }

  Int(@buckets[bucket]) - 1
}

pub inline fn Names.find(self, name: Str) -> Size? {
  claim never panics
  claim if result is some(number) {
    number < @all().size and @all()[number] == name
  } else {
    every known in @all() { known != name }
  }

  Size.of(Int(@buckets[@bucket_of(name, digest_of(name.bytes))]) - 1)
}

// Returns the bucket that has the name, or else the empty one where it belongs.
inline fn Names.bucket_of(self, name: Str, digest: Digest) -> Size {
  proved require digest == digest_of(name.bytes)
  claim terminates
  claim result < @buckets.size and is_unbroken(@buckets, home_of(digest, @shift), result)
  claim if @buckets[result] == 0 {
    every entry in @entries { entry.name != name }
  } else {
    @entries[@buckets[result] - 1].name == name
  }

  var bucket = home_of(digest, @shift)
  spec home = bucket
  spec empty = @buckets.find_where(held => held == 0) else 0
  while @buckets[bucket] != 0 {
    invariant 0 <= bucket < @buckets.size
    invariant every passed in 0..@buckets.size {
      if is_on_the_way(home, passed, bucket) {
        @buckets[passed] != 0 and @entries[@buckets[passed] - 1].name != name
      }
    }

    decreases if bucket <= empty { empty - bucket } else { empty + @buckets.size - bucket }

    entry = @entries[@buckets[bucket] - 1]
    is_alike = (entry.digest.front == digest.front)
      & (entry.digest.back == digest.back)
      & (entry.name.size == name.size)

    proof short_digests_are_exact(entry.name.bytes, name.bytes)
    if is_alike and (name.size <= exact_size or entry.name == name) { break }
    proof wraps_around(bucket, 64 - @shift)
    bucket = (bucket + 1) & (@buckets.size - 1)
  }

  bucket
}

inline fn home_of(digest: Digest, shift: Shift) -> Int {
  claim never panics
  claim 0 <= result < 1 << (64 - shift)

  Int(mix(digest.front, digest.back) >> shift)
}

inline fn mix(a: u64, b: u64) -> u64 {
  ((a *% 0x9E37_79B9_7F4A_7C15).rotate_left(32) ^ b) *% 0xD6E8_FEB8_6659_FD93
}

inline fn digest_of(bytes: [u8]) -> Digest {
  claim never panics

  size = bytes.size
  if size < 4 or size > exact_size { return unusual_digest_of(bytes) }

  // Four words, which overlap as much as they have to, cover every byte.
  inset = 4 * Int(size >= 8)
  Digest {
    front: (u64(bytes.load_le32(0)) << 32) | u64(bytes.load_le32(inset)),
    back: (u64(bytes.load_le32(size - 4)) << 32) | u64(bytes.load_le32(size - 4 - inset)),
  }
}

fn unusual_digest_of(bytes: [u8]) -> Digest {
  size = bytes.size
  if size == 0 { return Digest { front: 0, back: 0 } }
  if size < 4 {
    return Digest { front: u64(bytes[0]) * 256 + u64(bytes[size / 2]), back: u64(bytes[size - 1]) }
  }

  var front: u64 = 0
  for at in 0..size - 8 by 8 { front = mix(front, bytes.load_le64(at)) }
  Digest { front, back: bytes.load_le64(size - 8) }
}
