// Stretches of time, and the two things that planning does with them: joining those that nearly
// touch, and finding a moment outside them all.

// Includes `from`, and doesn't include `to`.
pub data Period { from: Moment, to: Moment }

pub fn Period.has(self, moment: Moment) -> Bool { @from <= moment < @to }
pub fn Period.covers(self, other: Period) -> Bool { @from <= other.from and other.to <= @to }
pub fn Period.overlaps(self, other: Period) -> Bool { @from < other.to and other.from < @to }

// Whether one of the periods has `moment`, or begins at most `gap` after it.
pub spec fn is_soon_in(periods: [Period], moment: Moment, gap: Duration) -> Bool {
  any period in periods { moment < period.to and period.from - moment <= gap }
}

// Joins the periods that overlap or are at most `gap` apart, and returns them in order.
pub fn join(periods: [Period], gap: Duration) -> List<Period> {
  claim every period in periods { result.any(run => run.covers(period)) }
  claim every i in 0..result.size {
    every j in 0..i { result[i].from - result[j].to > gap }
  }

  // Nothing is added but short gaps.
  claim if gap >= 0s {
    every run in result {
      every moment: Moment {
        if run.has(moment) { is_soon_in(periods, moment, gap) }
      }
    }
  }

  in_order = periods.sorted_by(each => each.from)
  var runs = List<Period>()
  for at, period in in_order {
    // Nothing that's left begins before a run does, so extending the last run is enough to cover
    // it.
    invariant every done in in_order[..at] { runs.any(run => run.covers(done)) }
    invariant every left in in_order[at..] { runs.all(run => run.from <= left.from) }

    if runs.last() is some(last) and period.from - last.to <= gap {
      runs[runs.size - 1] = Period { from: last.from, to: max(last.to, period.to) }
    } else {
      runs.push(period)
    }
  }

  runs
}

// Returns the first moment, from `earliest` on, that's in none of the periods.
pub fn first_free(periods: [Period], earliest: Moment) -> Moment {
  claim result >= earliest
  claim every period in periods { not period.has(result) }
  claim if not periods.any(period => period.has(earliest)) { result == earliest }

  var moment = earliest
  while periods.first_where(period => period.has(moment)) is some(taken) { moment = taken.to }
  moment
}
