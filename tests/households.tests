// Who counts as living together. src/pool.tests has the spellings that are refused.
import sortition { Pool, Volunteer, build_lottery }
import ../src/samples { resident, village_quotas, volunteers_in }
import ./audit { failure_of, listing }

test "housemates who typed their address alike are accepted, and kept apart" {
  people = [
    resident("Ann", "young", "town", "2 Mill Lane"),
    resident("Bob", "old", "town", "2 Mill Lane"),
    resident("Cy", "young", "town"),
    resident("Di", "old", "town"),
  ]

  lottery = build_lottery(Pool(people, village_quotas()[..2], 2), 2)
  expect lottery.panels.map(panel => panel.members.join(" ")).sorted() == ["Ann Di", "Bob Cy"]
  expect lottery.chances.values() == [5000; 4]
}

test "a placeholder is a household, so everyone who gives it shares one seat" {
  volunteers = volunteers_in("""
    id  household
    A   N/A
    B   N/A
    C   N/A
    D   N/A
    E   -
    F   -
    """)

  lottery = build_lottery(Pool(volunteers, [], 2), 1)
  expect lottery.chances.values() == [2500, 2500, 2500, 2500, 5000, 5000]
    and lottery.ceiling == 2500
  expect lottery.panels.all(panel => panel.members.count(id => id < "E") <= 1)
}

fn pair_living_at(first: Text, second: Text) -> Pool {
  a = Volunteer { id: "A", traits: Map(), household: first }
  Pool([a, Volunteer { ..a, id: "B", household: second }], [], 2)
}

test "an accent that's stored in two ways makes two households" {
  joined = "4 Rue \u{c9}mile"
  expect listing(build_lottery(pair_living_at(joined, "4 Rue E\u{301}mile"), 1)) == ["0-9999 A B"]
  expect failure_of(pair_living_at(joined, joined))
    == "the volunteers come from fewer households than the panel has seats"
}
