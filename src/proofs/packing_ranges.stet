// Why no search, with or without a challenge, takes an index or a sum out of its range.
part of packing

spec fn Packer.is_in_range(self) -> Bool {
  @bound.is_for(@cart, @lineup)
    and @shortlist.is_in_range(@lineup)
    and @best.size == @lineup.slots().size
    and @trial.size == @best.size
    and @patience.is_in_range()
}

// It's still in range, and has as many slots as before, and no more steps.
spec fn Packer.follows(self, before: Packer) -> Bool {
  @is_in_range()
    and @best.size == before.best.size
    and @patience.steps_left <= before.patience.steps_left
}

// The first `depth` frames are in use.
spec fn Packer.has_frames_in_range(self, depth: Int) -> Bool {
  depth <= @frames.size
    and @frames.size == @shortlist.levels.size
    and (not @has_outlook or @outlook.covers(@frames.size, @bound.tolls.on(@unsettled)))
    and every i, frame in @frames {
      frame.start <= frame.end <= @shortlist.options.size
        and if i < depth {
          frame.window <= frame.end
            and is_within(frame.left, @unsettled)
            and 0 <= frame.regret <= max_gap
            and all_fit(frame, frame.fits, @shortlist.groups)
        }
    }
}

// Each bit is for one of the level's options, which only needs lines that are left.
spec fn all_fit(frame: Frame, fits: u32, groups: [u16]) -> Bool {
  every k in 0..window_size {
    if has_bit32(fits, k) {
      frame.window + k < min(frame.end, groups.size)
        and fits_in(groups[frame.window + k], frame.left, frame.limit)
    }
  }
}

// The rest of a level takes at most a step for each untried bit, and two for each later option.
spec fn has_steps_for(patience: Patience, before: Patience, frame: Frame, fits: u32) -> Bool {
  patience.long_search == before.long_search
    and patience.steps_left <= before.steps_left
    and patience.steps_left - fits.count_ones() - 2 * (frame.end - frame.window) >= -(1 << 51)
}

proof fn takes_the_lowest_bit(fits: u32) {
  require fits != 0
  claim has_bit32(fits, fits.trailing_zeros())
  claim (fits & (fits - 1)).count_ones() == fits.count_ones() - 1
  claim every k in 0..window_size {
    if has_bit32(fits & (fits - 1), k) { has_bit32(fits, k) }
  }
}
