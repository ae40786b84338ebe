// Pools that several files' tests share.
import ./pool { Pool, Quota, Volunteer }

pub fn resident(id: Str, age: Str, area: Str, household: Text? = none) -> Volunteer {
  Volunteer { id, traits: Map.of_pairs([("age", "{age}"), ("area", "{area}")]), household }
}

pub fn quota(category: Str, value: Str, min: Int, max: Int) -> Quota {
  Quota { category, value, min, max }
}

// Ann and Bob live together.
pub fn villagers() -> List<Volunteer> {
  [
    resident("ann", "young", "town", "mill"),
    resident("bob", "old", "town", "mill"),
    resident("cy", "young", "farm"),
    resident("di", "old", "farm"),
    resident("ed", "old", "town"),
    resident("flo", "old", "town"),
  ]
}

// One young member and one old, of whom at most one is from a farm.
pub fn village_quotas() -> List<Quota> {
  [
    quota("age", "young", 1, 1),
    quota("age", "old", 1, 1),
    quota("area", "town", 0, 2),
    quota("area", "farm", 0, 1),
  ]
}

pub fn village() -> Pool { Pool(villagers(), village_quotas(), 2) }
