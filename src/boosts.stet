// The emergency boosts that can still be drawn on.
import ./debt { Debt }
import ./policy { Day, RepayDays, Units }
import ./studio { is_within }

// `holder` is the path of a show, a department or a person. The deadline is its last usable day.
pub data Boost { holder: Text, left: Units, deadline: Day }

// The earliest deadline comes first, so that as little as possible lapses unused.
pub type Boosts { pub readonly open: List<Boost> = [] }

pub fn Boosts.new() -> Boosts { Boosts {} }

pub fn Boosts.grant(edit self, take boost: Boost) {
  at = @open.find_where(other => other.deadline > boost.deadline) else @open.size
  @open.insert(at, boost)
}

pub fn Boosts.covers(self, path: Str) -> Bool { @open.any(boost => boost.covers(path)) }

// Takes as much of `wanted` as the boosts that cover this path have left, and returns the debts.
pub fn Boosts.draw(edit self, path: Str, wanted: Units, repay_days: RepayDays) -> List<Debt> {
  claim result.sum(debt => debt.units) <= wanted
  claim if wanted == 0 { result.is_empty() }
  claim every debt in result {
    any boost in old @open { debt.deadline == boost.deadline }
  }

  claim @open.size == old @open.size
  claim every at in 0..@open.size { @open[at].deadline == (old @open)[at].deadline }

  var debts = List<Debt>(), needed = wanted
  for edit boost in @open {
    if needed == 0 { break }
    if not boost.covers(path) { continue }
    units = min(needed, boost.left)
    boost.left -= units
    needed -= units
    debts.push(Debt { units, deadline: boost.deadline, repay_days })
  }

  debts
}

// Whatever is left of a boost lapses once its deadline has passed.
pub fn Boosts.expire(edit self, today: Day) { @open.retain(boost => boost.deadline >= today) }

fn Boost.covers(self, path: Str) -> Bool { @left > 0 and is_within(path, @holder) }
