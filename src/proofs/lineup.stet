// How a lineup's contenders are laid out, and why it loses nothing by those that it leaves out.
part of lineup

// The last start is that of a slot that's still being filled, or else of none.
spec fn is_laid_out(contenders: [Contender], starts: [Int]) -> Bool {
  (every j, start in starts {
    0 <= start <= contenders.size and every i in 0..j { starts[i] <= start }
  })
    and every i, contender in contenders {
      contender.slot < starts.size
        and every slot, start in starts { (start <= i) == (slot <= contender.slot) }
    }
}

spec fn offers_in(contenders: [Contender], slot: Int) -> Slot {
  opaque

  claim every contender in contenders {
    if contender.slot == slot { result.has(contender.offer) }
  }

  claim every offer in result {
    any contender in contenders { contender.slot == slot and contender.offer == offer }
  }

  contenders.filter(contender => contender.slot == slot).map(contender => contender.offer)
}

spec fn are_drawn_from(
  contenders: [Contender],
  offers: [Offer],
  slots: [OfferSet],
  count: Int,
) -> Bool {
  every contender in contenders {
    contender.slot < min(count, slots.size)
      and optimum.members(offers, slots[contender.slot]).has(contender.offer)
  }
}

spec fn is_outdone(contenders: [Contender], slot: Int, offer: Offer) -> Bool {
  any other in contenders { other.slot == slot and optimum.outdoes(other.offer, offer) }
}
