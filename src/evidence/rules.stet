// A pool's rules, each restated as a limit on the seats that some people may take.
import ../pool { Pool, Quota }

pub data Limit { people: Frozen<Set<Text>>, seats: Int }

pub fn Limit.new(ids: [Text], seats: Int) -> Limit {
  claim result.seats == seats and every id: Text { result.people.has(id) == ids.has(id) }

  Limit { people: Frozen.of(Set.of(ids)), seats }
}

// The panels on which each minimum's people have at least its seats, and each maximum's at most.
pub data Case { minimums: List<Limit> = [], maximums: List<Limit> = [] }

pub type Rules {
  pub readonly pool: Pool,
  pub readonly quotas: List<Quota>,
  // A minimum and a maximum for each quota, and then for the panel's size.
  pub readonly rows: Case,
  // A maximum for each household, and for each volunteer who named none.
  pub readonly households: List<Limit>,
}
  claim every members: List<Text> {
    if @pool.is_panel_for(@quotas, members) {
      @rows.covers(members) and every home in @households { home.taken(members) <= home.seats }
    }
  }

// The quotas may be just some of the pool's.
pub fn Rules.new(pool: Pool, quotas: [Quota]) -> Rules {
  claim identical(result.pool, pool) and result.quotas == quotas

  Rules { pool, quotas, rows: rows_of(pool, quotas), households: households_of(pool) }
}

fn rows_of(pool: Pool, quotas: [Quota]) -> Case {
  claim every members: List<Text> {
    if pool.is_panel_for(quotas, members) { result.covers(members) }
  }

  ids = pool.volunteers.keys()
  var rows = Case {}
  for quota in quotas {
    invariant every members: List<Text> {
      if pool.is_panel_for(quotas, members) { rows.covers(members) }
    }

    minimum = Limit(ids.filter(id => pool.has_trait(id, quota)), quota.min)
    prove every members: List<Text> {
      minimum.taken(members) == members.count(id => pool.counts_toward(id, quota))
    } by {
      count_same(members, id => minimum.people.has(id), id => pool.counts_toward(id, quota))
    }

    rows.minimums.push(minimum)
    rows.maximums.push(Limit { ..minimum, seats: min(quota.max, max(quota.min, pool.panel_size)) })
  }

  everyone = Limit(ids, pool.panel_size)
  prove every members: List<Text> {
    if pool.is_full_panel(members) { everyone.taken(members) == pool.panel_size }
  }

  rows.minimums.push(everyone)
  rows.maximums.push(everyone)
  rows
}

fn households_of(pool: Pool) -> List<Limit> {
  claim every members: List<Text> {
    if pool.is_full_panel(members) {
      every home in result { home.taken(members) <= home.seats }
    }
  }

  ids = pool.volunteers.keys()
  var homes = List<Limit>()
  for name, people in ids.group_by(id => pool.volunteers[id].household) {
    invariant every home in homes { is_one_home(pool, home) }

    if name is none {
      for id in people {
        invariant every home in homes { is_one_home(pool, home) }

        homes.push(Limit([id], 1))
      }
    } else {
      homes.push(Limit(people, 1))
    }
  }

  prove every members: List<Text> {
    if pool.is_full_panel(members) {
      every home in homes { home.taken(members) <= home.seats }
    }
  } by {
    prove every home in homes { home.taken(members) <= home.seats } by {
      home_has_one_seat(pool, home, members)
    }
  }

  homes
}

pub spec fn Limit.taken(self, members: [Text]) -> Int { members.count(id => @people.has(id)) }

pub spec fn Case.covers(self, members: [Text]) -> Bool {
  (every minimum in @minimums { minimum.taken(members) >= minimum.seats })
    and every maximum in @maximums { maximum.taken(members) <= maximum.seats }
}

pub spec fn Rules.admits(self, case: Case, members: [Text]) -> Bool {
  @pool.is_panel_for(@quotas, members) and case.covers(members)
}

spec fn is_one_home(pool: Pool, home: Limit) -> Bool {
  home.seats == 1 and every a: Text {
    every b: Text {
      if home.people.has(a) and home.people.has(b) { pool.clash(a, b) }
    }
  }
}

proof fn home_has_one_seat(pool: Pool, home: Limit, members: [Text]) {
  require is_one_home(pool, home)
  require every i in 0..members.size {
    every j in 0..i { not pool.clash(members[i], members[j]) }
  }

  claim home.taken(members) <= 1

  last = members.last() else return
  earlier = members[..members.size - 1]
  home_has_one_seat(pool, home, earlier)
  prove if home.people.has(last) {
    every id in earlier { not home.people.has(id) }
  }
}
