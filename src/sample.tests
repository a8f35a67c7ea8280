// Helpers for the tests that work on a State directly, with no server.
import time
import ./island { Languages, Listing, Relay, Settlement, SettlementId }
import ./notice { Notice }
import ./state { State }

pub fn monday_morning() -> Moment {
  time.parse("2027-03-01T09:00:00Z") else panic("it's a valid time")
}

// The bay uses `en`, the hill `kw` and the town both. The hill has no power.
pub fn island_with(relays: [(Str, Listing)]) -> State {
  var state = State {}
  state.settlements.put("bay", Settlement { name: "Bay", languages: ["en"], has_power: true })
  state.settlements.put("hill", Settlement { name: "Hill", languages: ["kw"], has_power: false })

  state.settlements.put("town", Settlement {
    name: "Town",
    languages: ["en", "kw"],
    has_power: true,
  })

  for (id, listing) in relays { state.relays.put(id, approved(listing)) }
  state
}

pub fn approved(listing: Listing) -> Relay {
  Relay { listing, standing: :approved, approval: listing.scope() }
}

pub fn notice_for(audience: List<SettlementId>, is_urgent: Bool = false) -> Notice {
  Notice {
    text: "Boil water",
    audience: Set.of(audience),
    deadline: monday_morning() + 48h,
    is_urgent,
  }
}

// A relay that's based in the first place it reaches, and needs no electricity.
pub fn church(
  reaches: List<SettlementId>,
  languages: Languages = ["en"],
  daily_capacity: Size = 9,
) -> Listing {
  Listing {
    name: "St Anne's",
    kind: :church,
    based_in: reaches[0],
    reaches: Set.of(reaches),
    languages,
    daily_capacity,
    needs_electricity: false,
  }
}

// A relay that needs electricity in the first place it reaches.
pub fn radio(reaches: List<SettlementId>, languages: Languages = ["en"]) -> Listing {
  Listing { ..church(reaches, languages), name: "Island FM", kind: :radio, needs_electricity: true }
}
