// Each letter is a settlement, and each relay is named for the ones that it can tell.
fn chosen(audience: Str, missing: Size, relays: [Str]) -> List<Text> {
  gaps = audience.char_list().map(letter => Gap { settlement: "{letter}", missing })
  offers = relays.map(relay => Offer {
    relay,
    settlements: Set.of(relay.char_list().map(letter => "{letter}")),
  })

  choose(gaps, offers).map(offer => offer.relay).sorted()
}

test "one wide relay is preferred to several narrow ones" {
  expect chosen("abc", 1, ["a", "b", "abc", "c"]) == ["abc"]
}

test "the widest is dropped if the later picks make it needless" {
  expect chosen("abcdef", 1, ["abcd", "abe", "cdf"]) == ["abe", "cdf"]
}

test "a relay is judged by the gaps that are still open" {
  expect chosen("abcdefg", 1, ["abcde", "abcf", "abcg", "fg"]) == ["abcde", "fg"]
}

test "a tie goes to the earlier offer" {
  expect chosen("a", 1, ["ax", "ay"]) == ["ax"]
  expect chosen("a", 1, ["ay", "ax"]) == ["ay"]
}

test "a gap of two takes two relays, or as many as there are" {
  expect chosen("ab", 2, ["a", "b", "ab", "abx"]) == ["ab", "abx"]
  expect chosen("abc", 2, ["ab", "a", "z"]) == ["a", "ab"]
}

test "nobody is chosen if nothing is missing, or nobody can help" {
  expect chosen("", 1, ["a"]).is_empty()
  expect chosen("a", 0, ["a"]).is_empty()
  expect chosen("a", 1, []).is_empty()
}
