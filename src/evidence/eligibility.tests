import ../pool { Pool }
import ../samples { quota, village_quotas, villagers }

test "only a valid panel, or an argument that holds, shows anything" {
  pool = Pool(villagers(), village_quotas()[..3] + [quota("area", "farm", 0, 0)], 2)
  no_farms: Argument = [:dead_end([0.0, 0.0, 0.0, -1.0, 0.0])]
  exclusions = ["cy", "flo"].map(id => {
    Exclusion { people: Frozen.of(Set.of(["{id}"])), argument: no_farms }
  })

  eligibility = Eligibility(pool, [["ann", "ed"], ["ann", "di"]], exclusions)
  expect eligibility.fit.keys() == ["ann", "ed"] and eligibility.unfit.keys() == ["cy"]
}
