// Who counts as living together. src/pool.tests has the spellings that are refused.
import sortition { Pool, build_lottery }
import ../src/samples { resident, village_quotas }

test "housemates who typed their address alike are accepted, and kept apart" {
  people = [
    resident("Ann", "young", "town", "2 Mill Lane"),
    resident("Bob", "old", "town", "2 Mill Lane"),
    resident("Cy", "young", "town"),
    resident("Di", "old", "town"),
  ]

  lottery = build_lottery(Pool(people, village_quotas()[..2], 2), 2)
  expect lottery.panels.map(panel => panel.members.join(" ")).sorted() == ["Ann Di", "Bob Cy"]
  expect lottery.chances.values() == [5000; 4]
}
