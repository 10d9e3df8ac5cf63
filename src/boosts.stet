// The emergency boosts that can still be drawn on.
import ./debt { Batch, Debt, Loan, loans_from, loans_until, owed_for }
import ./policy { Day, Units }
import ./studio { is_within, lies_in }

// `holder` is the path of a show, a department or a person. The deadline is its last usable day.
pub data Boost { holder: Text, left: Units, deadline: Day, granted: Granted, batch: Batch? = none }

// The day on which a boost was granted, and how many were open then. None lapses during a day, so
// each grant's is greater than all before it, with no counter that could run out.
pub type Granted = (Day, Size)

// The earliest deadline comes first, so that as little as possible lapses unused, and then the
// boost that was granted first.
pub type Boosts {
  pub readonly open: List<Boost> = [],
  pub readonly extensions: Size = 0,  // How many there have been, which is the latest one's number.
}
  claim every at, boost in @open {
    every earlier in 0..at {
      (@open[earlier].deadline, @open[earlier].granted) <= (boost.deadline, boost.granted)
    }
  }

pub fn Boosts.new() -> Boosts { Boosts {} }

pub fn Boosts.grant(edit self, take boost: Boost) {
  proved require every other in @open { other.granted < boost.granted }

  // It goes behind those that are due no later, and the others are left as they were.
  spec place = (old @open).count(other => other.deadline <= (old boost).deadline)
  claim @open == (old @open)[..place] + [old boost] + (old @open)[place..]

  at = @open.partition_point(other => other.deadline <= boost.deadline)
  @open.insert(at, boost)
}

// Gives this deadline to each of the holder's own boosts that has an earlier one.
pub fn Boosts.extend(edit self, holder: Str, deadline: Day) {
  claim @extensions == old @extensions + 1
  claim is_permutation(
    @open,
    (old @open).map(boost => boost.extended(holder, deadline, @extensions)),
  )
  claim every path: Text { available(@open, path) == available(old @open, path) }

  @extensions += 1
  for edit boost in @open {
    if boost.is_moved_by(holder, deadline) {
      boost.batch = boost.batch
        else Batch { extension: @extensions, first_deadline: boost.deadline }
      boost.deadline = deadline
    }
  }

  @open.sort_by(boost => (boost.deadline, boost.granted))
}

// What an extension makes of a boost.
pub spec fn Boost.extended(self, holder: Str, deadline: Day, extension: Size) -> Boost {
  if @holder != holder or @deadline >= deadline { return self }
  Boost { ..self, deadline, batch: @batch else Batch { extension, first_deadline: @deadline } }
}

pub fn Boost.is_moved_by(self, holder: Str, deadline: Day) -> Bool {
  @deadline < deadline and @holder == holder
}

// How much can still be borrowed by whoever has this path.
pub spec fn available(open: [Boost], path: Str) -> Int {
  claim result >= 0

  open.sum(boost => if lies_in(path, boost.holder) { boost.left } else { 0 })
}

// How much is left of the boosts that have this deadline.
pub spec fn Boosts.left_until(self, deadline: Int) -> Int {
  @open.sum(boost => if boost.deadline == deadline { boost.left } else { 0 })
}

// The same, of this holder's alone.
pub spec fn Boosts.left_with(self, holder: Str, deadline: Int) -> Int {
  @open.sum(boost => if boost.holder == holder and boost.deadline == deadline {
    boost.left
  } else {
    0
  })
}

// Whether `later` differs only by what was lent to `path`. A boost lends only to those under its
// holder, never more than it has left, and only once those ahead of it are used up.
pub spec fn Boosts.lends_to(self, path: Str, later: Boosts) -> Bool {
  later.open.size == @open.size and every at, boost in @open {
    later.open[at].holder == boost.holder
      and later.open[at].deadline == boost.deadline
      and later.open[at].granted == boost.granted
      and later.open[at].batch == boost.batch
      and 0 <= later.open[at].left <= boost.left
      and (later.open[at].left == boost.left
        or lies_in(path, boost.holder) and every ahead in 0..at {
          later.open[ahead].left == 0 or not lies_in(path, @open[ahead].holder)
        })
  }
}

// Whether all that `path` owes against today or later is owed for open boosts that it lies under.
pub spec fn Boosts.stand_behind(self, debts: [Debt], path: Str, today: Int) -> Bool {
  every holder: Text, day: Int {
    if day >= today and owed_for(debts, holder, day) > 0 {
      lies_in(path, holder)
        and any boost in @open { boost.holder == holder and boost.deadline == day }
    }
  }
}

pub fn Boosts.covers(self, path: Str) -> Bool {
  claim result == (available(@open, path) > 0)

  @open.any(boost => boost.covers(path))
}

// Takes as much of `wanted` as the boosts that cover this path have left, and returns the loans.
pub fn Boosts.draw(edit self, path: Str, wanted: Units) -> List<Loan> {
  claim result.sum(loan => loan.units) == min(wanted, available(old @open, path))
  claim every loan in result {
    loan.units > 0 and any boost in old @open { loan.deadline == boost.deadline }
  }

  claim (old self).lends_to(path, self)

  // What a boost loses is what's owed for it.
  claim every day: Int {
    loans_until(result, day) == (old self).left_until(day) - @left_until(day)
  }

  claim every holder: Text, day: Int {
    loans_from(result, holder, day) == (old self).left_with(holder, day) - @left_with(holder, day)
  }

  var loans = List<Loan>(), needed = wanted
  for done, edit boost in @open {
    invariant needed == max(wanted - available((old @open)[..done], path), 0)

    // Whatever is no longer needed has been lent.
    invariant loans.sum(loan => loan.units) == wanted - needed
    invariant needed == 0
      or every at in 0..done { @open[at].left == 0 or not lies_in(path, @open[at].holder) }

    if needed == 0 { break }
    if not boost.covers(path) { continue }
    units = min(needed, boost.left)
    boost.left -= units
    needed -= units
    loans.push(Loan { holder: boost.holder, units, deadline: boost.deadline, batch: boost.batch })
  }

  loans
}

// Whatever is left of a boost lapses once its deadline has passed.
pub fn Boosts.expire(edit self, today: Day) { @open.retain(boost => boost.deadline >= today) }

fn Boost.covers(self, path: Str) -> Bool { @left > 0 and is_within(path, @holder) }
