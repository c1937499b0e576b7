type Minute = Int where 0 <= it <= 40

fn minute(n: Int) -> Moment { Moment.epoch() + 1m * n }
fn between(from: Int, to: Int) -> Period { Period { from: minute(from), to: minute(to) } }

test "a gap of exactly the limit is joined, and a longer one isn't" {
  apart = [between(15, 20), between(0, 10)]
  expect join(apart, 5m) == [between(0, 20)]
  expect join(apart, 4m) == [between(0, 10), between(15, 20)]
}

test "a period inside another doesn't shorten it" {
  expect join([between(0, 30), between(5, 10)], 0m) == [between(0, 30)]
}

test "a run has just the minutes in a period or a short gap" (
  drawn: List<(Minute, Minute)>,
  gap: Minute,
) {
  periods = drawn.map(((from, length)) => between(from * 3, from * 3 + length))
  runs = join(periods, 1m * gap)
  for n in 0..170 {
    now = minute(n)
    is_in_short_gap = periods.any(before => {
      periods.any(after => before.to <= now < after.from and after.from - before.to <= 1m * gap)
    })

    expect runs.any(run => run.has(now)) == (is_in_short_gap or periods.any(each => each.has(now)))
  }
}

test "the first free moment is past every period in a chain" {
  chain = [between(10, 20), between(0, 10), between(15, 25), between(26, 30)]
  expect first_free(chain, minute(3)) == minute(25)
}
