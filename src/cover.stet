// Picks a small set of relays to cover some settlements. Finding the very smallest is NP-hard, so a
// greedy search ranks the relays, and a proved pass drops each one that the others make needless.
// A mistake in the ranking could cost extra relays, but can't leave a settlement out.

// A settlement, and how many more relays it needs.
pub data Gap { settlement: Text, missing: Size }

// A relay that could be asked, and the settlements that it could tell.
pub data Offer { relay: Text, settlements: Set<Text> }

pub spec fn coverage(offers: [Offer], gap: Gap) -> Int {
  offers.count(offer => offer.settlements.has(gap.settlement))
}

// Of two offers that are equally useful, the earlier is preferred.
pub fn choose(gaps: [Gap], offers: [Offer]) -> List<Offer> {
  // Each gap is filled, or else gets every relay that there is for it.
  claim every gap in gaps {
    coverage(result, gap) >= min(gap.missing, coverage(offers, gap))
  }

  // So an offer is passed over only if every gap that it could help with is filled.
  claim every offer in offers, gap in gaps {
    result.has(offer)
      or not offer.settlements.has(gap.settlement)
      or coverage(result, gap) >= gap.missing
  }

  // No offer is made up, or taken twice.
  claim every offer in result { offers.has(offer) }
  claim every relay: Text {
    result.count(offer => offer.relay == relay) <= offers.count(offer => offer.relay == relay)
  }

  // Without any one of those chosen, some gap would be short.
  claim every offer in result {
    any gap in gaps {
      offer.settlements.has(gap.settlement) and coverage(result, gap) <= gap.missing
    }
  }

  ranks = greedy_ranks(gaps, offers)
  worst_first = offers.sorted_by(offer => -(ranks.get(offer.relay) else offers.size))
  drop_needless(gaps, worst_first)
}

// Goes through the offers in order, and drops each one that no gap would miss.
fn drop_needless(gaps: [Gap], offers: [Offer]) -> List<Offer> {
  var kept = List<Offer>()
  var supply = gaps.map(gap => offers.count(offer => offer.settlements.has(gap.settlement)))
  for at, offer in offers {
    invariant supply.size == gaps.size
    invariant every i in 0..gaps.size {
      supply[i] == coverage(kept, gaps[i]) + coverage(offers[at..], gaps[i])
    }

    invariant every i in 0..gaps.size {
      supply[i] >= min(gaps[i].missing, coverage(offers, gaps[i]))
    }

    invariant every other in offers[..at], i in 0..gaps.size {
      kept.has(other)
        or not other.settlements.has(gaps[i].settlement)
        or supply[i] >= gaps[i].missing
    }

    invariant every other in kept { offers.has(other) and is_needed(other, gaps, supply) }
    invariant every relay: Text {
      kept.count(other => other.relay == relay) <= offers[..at].count(other => other.relay == relay)
    }

    if is_needed(offer, gaps, supply) {
      kept.push(offer)
    } else {
      supply = List.filled_by(gaps.size, i => {
        if offer.settlements.has(gaps[i].settlement) { supply[i] - 1 } else { supply[i] }
      })
    }
  }

  kept
}

// `supply` is how many offers are left for each gap.
fn is_needed(offer: Offer, gaps: [Gap], supply: [Int]) -> Bool {
  require supply.size == gaps.size

  any i in 0..gaps.size {
    supply[i] <= gaps[i].missing and offer.settlements.has(gaps[i].settlement)
  }
}

// Keeps taking the offer that helps the most gaps that are still open. Returns the turn at which
// each relay was taken.
fn greedy_ranks(gaps: [Gap], offers: [Offer]) -> Map<Text, Size> {
  var open = gaps.filter(gap => gap.missing > 0)
  var gains: List<Int> =
    offers.map(offer => open.count(gap => offer.settlements.has(gap.settlement)))
  var waiting = List.filled_by(offers.size, at => at)
  var ranks = Map<Text, Size>()
  while waiting.find_min_by(at => (-gains[at], at)) is some(best) and gains[waiting[best]] > 0 {
    taken = offers[waiting.remove(best)]
    ranks.put(taken.relay, ranks.size)
    for edit gap in open {
      if gap.missing == 0 or not taken.settlements.has(gap.settlement) { continue }
      gap.missing -= 1
      if gap.missing > 0 { continue }
      for at, offer in offers {
        if offer.settlements.has(gap.settlement) { gains[at] -= 1 }
      }
    }
  }

  ranks
}
