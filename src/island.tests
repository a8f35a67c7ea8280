import ./sample { church }

test "a relay in older data is approved for what it lists, or else for nothing" {
  (listing, standing) = (church(["bay", "hill"], ["en", "fr"]), each(Standing.all))
  listed = Scope { reaches: Set.of(["bay", "hill"]), languages: Set.of(["en", "fr"]) }
  expect Relay.upgrade(RelayV1 { listing, standing })
    == Relay { listing, standing, approval: if standing is :approved { listed } else { Scope {} } }
}
