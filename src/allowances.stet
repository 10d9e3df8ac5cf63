// The nightly share and the allowance of each show, department and person, by its id.
import ./policy { Allowance, Capacity, Policy, allowance_on }
import ./studio { PartyId, Studio }

// Today's allowances aren't stored, so a change that's undone the same day leaves no trace in them.
pub type Allowances {
  pub readonly nightly_shares: List<Capacity>,
  pub readonly yesterday: List<Allowance>,  // What each ended yesterday with.
  pub readonly are_level: Bool,             // If so, a new day changes none of them.
}

// Whether these are up to date with the studio.
pub spec fn Allowances.suit(self, studio: Studio) -> Bool {
  studio.is_divided_into(@nightly_shares)
    and @yesterday.size == @nightly_shares.size
    and @are_level == every id, allowance in @yesterday {
      allowance == @nightly_shares[id] * 100 / studio.policy.fade_percent
    }
}

// Starts as if the studio had always been as it is.
pub fn Allowances.new(studio: Studio) -> Allowances {
  claim result.suit(studio) and result.are_level

  nightly_shares = studio.nightly_shares()
  yesterday = nightly_shares.map(nightly_share => studio.policy.allowance(nightly_share))
  Allowances { nightly_shares, yesterday, are_level: true }
}

pub fn Allowances.today(self, id: PartyId, policy: Policy) -> Allowance {
  claim result == policy.allowance_after(@yesterday[id], @nightly_shares[id])

  policy.next_allowance(@yesterday[id], @nightly_shares[id])
}

// Divides the nightly shares afresh, after a change. A newcomer had no allowance yesterday.
pub fn Allowances.divide(edit self, studio: Studio) {
  require @yesterday.size <= studio.parties.size
  claim @suit(studio)
  claim every id, allowance in @yesterday { allowance == ((old @yesterday).get(id) else 0) }

  @nightly_shares = studio.nightly_shares()
  @yesterday.grow_to(@nightly_shares.size, 0)
  @are_level = @have_levelled_off(studio.policy)
}

pub fn Allowances.advance(edit self, studio: Studio, from: Int, to: Int) {
  proved require @suit(studio)
  claim @suit(studio) and (old self).become(self, studio.policy, from, to)

  if @are_level {
    prove every id, allowance in @yesterday {
      allowance_on(to, allowance, @nightly_shares[id], studio.policy, from) == allowance
    } by {
      policy.a_share_keeps_its_allowance(to, @nightly_shares[id], studio.policy, from)
    }

    return
  }

  for id, edit allowance in @yesterday {
    allowance = studio.policy.later_allowance(allowance, @nightly_shares[id], from, to)
  }

  @are_level = @have_levelled_off(studio.policy)
}

// Whether `later` is these allowances on day `to`, if nothing has changed since day `from`.
pub spec fn Allowances.become(self, later: Allowances, policy: Policy, from: Int, to: Int) -> Bool {
  later.nightly_shares == @nightly_shares
    and later.yesterday.size == @yesterday.size
    and @yesterday.size == @nightly_shares.size
    and every id, allowance in @yesterday {
      later.yesterday[id] == allowance_on(to, allowance, @nightly_shares[id], policy, from)
    }
}

fn Allowances.have_levelled_off(self, policy: Policy) -> Bool {
  require @yesterday.size == @nightly_shares.size
  claim result == every id, allowance in @yesterday {
    allowance == @nightly_shares[id] * 100 / policy.fade_percent
  }

  for id, allowance in @yesterday {
    if allowance != policy.allowance(@nightly_shares[id]) { return false }
  }

  true
}
