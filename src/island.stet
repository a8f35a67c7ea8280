// The island's settlements, and the relays that carry news to them.
import json { Json }
import time
import server/store

pub const max_settlements = 500
pub const max_approved_relays = 1_000

// In minutes, from the westernmost time zone to the easternmost.
pub type UtcOffset = Int where -720 <= it <= 840

pub type ReserveSize = Int where 0 <= it <= 1_000

// A time on the island's clock, which is written as "18:00".
pub data ClockTime { hour: time.Hour, minute: time.MinuteOrSecond }

pub ClockTime is Shown {
  fn text(self) -> Text { "{@hour.zero_pad(2)}:{@minute.zero_pad(2)}" }
}

pub ClockTime is FromText {
  misfit = "must be a time from 00:00 to 23:59"

  fn read(text: Str) -> ClockTime? {
    if text.size != "00:00".size { return none }  // The parser would take seconds too.
    parsed = try time.TimeOfDay.parse(text)
    ClockTime { hour: parsed.hour, minute: parsed.minute }
  }
}

// How many places of its daily capacity each relay keeps for urgent notices, and when in the day it
// stops keeping them.
pub data Reserve { places: ReserveSize, release_at: ClockTime? = none }

// Settlements and languages are matched by how they're spelled, so there's one way to spell each.
fn is_code(text: Str) -> Bool {
  1 <= text.size <= 40 and text.bytes.all(byte => byte is 'a'..='z' | '0'..='9' | '-')
}

pub type SettlementId = Text where is_code(it), "must be 1 to 40 of a-z, 0-9 and -"
pub type Language = Text where is_code(it), "must be 1 to 40 of a-z, 0-9 and -"
pub type Languages = List<Language> where 1 <= it.size <= 8, "must have 1 to 8 languages"
pub type Name = Text where not it.is_blank() and it.size <= 200, "must be 1 to 200 bytes, not blank"

pub data Settlement { name: Name, languages: Languages, has_power: Bool }

// What it takes to tell whether a relay can be understood in a settlement.
pub data Place { id: Text, languages: Languages }

pub type SettlementIds = Set<SettlementId>
  where 1 <= it.size <= max_settlements, "must have 1 to 500 settlements"

pub type Kind = radio | church | noticeboard

// What a relay says about itself. If it needs electricity, that comes from the place it's based in.
pub data Listing is Json {
  name: Name,
  kind: Kind,
  based_in: SettlementId,
  reaches: SettlementIds,
  languages: Languages,
  daily_capacity: Size,
  needs_electricity: Bool,
  is_available: Bool = true,
}

// What the office says about a relay.
pub type Standing = applied | approved | suspended

// The part of a listing that needs an officer's approval. Order and repeats don't matter here.
pub data Scope { reaches: Set<SettlementId> = Set(), languages: Set<Language> = Set() }

pub fn Listing.scope(self) -> Scope {
  claim result.reaches == @reaches
  claim every language: Language { result.languages.has(language) == @languages.has(language) }

  Scope { reaches: @reaches, languages: Set.of(@languages) }
}

pub data Relay {
  listing: Listing,
  standing: Standing = :applied,
  approval: Scope = Scope {},        // what it listed when it was last approved
  version: Int = 1,                  // rises whenever the listing's scope changes
  own_reserve: ReserveSize? = none,  // takes the place of the island's
}

pub fn Relay.relist(edit self, take listing: Listing) {
  if listing.scope() != @listing.scope() { @version += 1 }
  @listing = listing
}

pub fn Relay.set_standing(edit self, standing: Standing) {
  @standing = standing
  if standing is :approved { @approval = @listing.scope() }
}

// The island's reserve always leaves a relay one place for routine notices, but its own needn't.
pub fn Relay.reserve(self, island_places: ReserveSize) -> Int {
  claim 0 <= result <= @listing.daily_capacity
  claim if @own_reserve is none and @listing.daily_capacity > 0 { result < @listing.daily_capacity }

  if @own_reserve is some(places) { return min(places, @listing.daily_capacity) }
  max(min(island_places, @listing.daily_capacity - 1), 0)
}

// A settlement or a language counts only while it's both listed and approved.
pub fn Relay.covers(self, place: Str) -> Bool {
  @listing.reaches.has(place) and @approval.reaches.has(place)
}

pub fn Relay.speaks(self, language: Language) -> Bool {
  @listing.languages.has(language) and @approval.languages.has(language)
}

// What the relay lists, but hasn't been approved for.
pub fn Relay.pending(self) -> Scope {
  claim every place: Text {
    result.reaches.has(place) == (@listing.reaches.has(place) and not @covers(place))
  }

  claim every language: Language {
    result.languages.has(language) == (@listing.languages.has(language) and not @speaks(language))
  }

  Scope {
    reaches: @listing.reaches.difference(@approval.reaches),
    languages: Set.of(@listing.languages).difference(@approval.languages),
  }
}

// The ids of the places that the relay covers and shares a language with.
pub fn Relay.tellable(self, places: [Place]) -> Set<Text> {
  claim every id: Text {
    result.has(id) == any place in places {
      place.id == id and @covers(id) and any language in @listing.languages {
        @approval.languages.has(language) and place.languages.has(language)
      }
    }
  }

  spoken = @listing.languages.filter(language => @speaks(language))
  var tellable = Set<Text>()
  for place in places {
    if @covers(place.id) and spoken.any(language => place.languages.has(language)) {
      tellable.add(place.id)
    }
  }

  tellable
}

pub Relay is store.Row {
  version = 2

  fn upgrade(take old: RelayV1) -> Relay {
    var relay = Relay { listing: old.listing }
    relay.set_standing(old.standing)
    relay
  }
}

// A relay as it was saved before approvals were recorded.
data RelayV1 { listing: Listing, standing: Standing }
pub RelayV1 is store.Row
