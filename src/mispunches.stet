// Finds what a runner who mispunched is told they missed. This takes a step for each pair of a
// visit and a punch, so it's for one runner's own result, and never for a course's.
import ./judging {
  appear_in_order, Attempt, completes, Control, Punch, punched_between, punched_during,
}

pub data Mispunch {
  visit: Size,            // its position among the required controls
  mistiming: Mistiming?,  // of the first punch at that control that's timed outside the run
}

pub type Mistiming = before_start | after_finish

// A way to excuse some required visits: how many, and if there are any, where the first one is.
data Excuses { count: Int, first: Int }

// Whether excusing `count` of the wanted visits, of which the first is at `first`, can leave the
// rest in order. This tries everything: excusing the last visit, and using or striking out the last
// punch.
spec fn can_excuse(wanted: [Control], punched: [Control], count: Int, first: Int) -> Bool {
  claim if result {
    0 <= count <= wanted.size and (count == 0 or 0 <= first < wanted.size)
  }

  control = wanted.last() else return count == 0
  others = wanted[..wanted.size - 1]
  if can_excuse(others, punched, count - 1, first) and (count > 1 or first == others.size) {
    return true
  }

  punch = punched.last() else return false
  earlier = punched[..punched.size - 1]
  can_excuse(wanted, earlier, count, first)
    or (punch == control and can_excuse(others, earlier, count, first))
}

// Whether it works, no way excuses fewer visits, and none that excuses as few begins later.
spec fn is_best(wanted: [Control], punched: [Control], best: Excuses) -> Bool {
  can_excuse(wanted, punched, best.count, best.first) and every count: Int, first: Int {
    if can_excuse(wanted, punched, count, first) {
      count > best.count or (count == best.count and (count == 0 or first <= best.first))
    }
  }
}

// The visit is the first of the fewest that would have to be excused, and the latest if there's a
// tie.
pub fn find_mispunch(required: [Control], attempt: Attempt) -> Mispunch {
  proved require attempt.start is some(start)
    and attempt.finish is some(finish)
    and start < finish
    and not completes(required, attempt)
  claim result.visit < required.size
  claim if attempt.start is some(start) and attempt.finish is some(finish) {
    any best: Excuses {
      is_best(required, punched_between(attempt.punches, start, finish), best)
        and best.count > 0
        and best.first == result.visit
    }
  }

  // If excusing one visit would complete the course, the visit that's named is such a one.
  claim every visit in 0..required.size {
    if completes(required[..visit] + required[visit + 1..], attempt) {
      completes(required[..result.visit] + required[result.visit + 1..], attempt)
    }
  }

  (some(start), some(finish)) =
    (attempt.start, attempt.finish) else panic("a mispunch has both times")
  punched = punched_during(attempt.punches, start, finish)
  best = best_excuses(required, punched)
  proof excusing_none(required, punched, best.first)
  prove every visit in 0..required.size {
    can_excuse(required, punched, 1, visit)
      == appear_in_order(required[..visit] + required[visit + 1..], punched)
  } by {
    excusing_one(required, punched, visit)
  }

  mistiming = first_mistiming(required[best.first], attempt.punches, start, finish)
  Mispunch { visit: best.first, mistiming }
}

fn first_mistiming(
  control: Control,
  punches: [Punch],
  start: Moment,
  finish: Moment,
) -> Mistiming? {
  outside = try punches.first_where(
    punch => punch.control == control and not (start <= punch.time <= finish)
  )
  if outside.time < start { :before_start } else { :after_finish }
}

fn best_excuses(required: [Control], punched: [Control]) -> Excuses {
  claim is_best(required, punched, result)

  // best[n] is for the visits so far, given only the first n punches.
  var best = List.filled(punched.size + 1, Excuses { count: 0, first: 0 })
  for visit, control in required {
    invariant best.size == punched.size + 1
    invariant every n in 0..=punched.size { is_best(required[..visit], punched[..n], best[n]) }

    var next: List<Excuses> = [best[0].and_also(visit)]
    for at, punch in punched {
      invariant every n in 0..=at { is_best(required[..visit + 1], punched[..n], next[n]) }

      proof one_more_pair(
        required[..visit + 1],
        punched[..at + 1],
        next[at],
        best[at + 1],
        best[at],
      )
      unused = better(next[at], best[at + 1].and_also(visit))
      next.push(if punch == control { better(unused, best[at]) } else { unused })
    }

    best = next
  }

  best[punched.size]
}

fn Excuses.and_also(self, later_visit: Int) -> Excuses {
  Excuses { count: @count + 1, first: if @count == 0 { later_visit } else { @first } }
}

fn better(one: Excuses, other: Excuses) -> Excuses {
  if one.count < other.count or (one.count == other.count and one.first >= other.first) {
    one
  } else {
    other
  }
}

// The best way strikes out the last punch, excuses the last visit, or uses that punch for that
// visit.
proof fn one_more_pair(
  wanted: [Control],
  punched: [Control],
  struck: Excuses,
  excused: Excuses,
  used: Excuses,
) {
  require wanted.size > 0, punched.size > 0
  require is_best(wanted, punched[..punched.size - 1], struck)
  require is_best(wanted[..wanted.size - 1], punched, excused)
  require is_best(wanted[..wanted.size - 1], punched[..punched.size - 1], used)

  spec unused = better(struck, excused.and_also(wanted.size - 1))
  claim is_best(
    wanted,
    punched,
    if wanted.last() == punched.last() { better(unused, used) } else { unused },
  )

  others = wanted[..wanted.size - 1]
  longer = excused.and_also(others.size)
  prove can_excuse(others, punched, longer.count - 1, longer.first) by {
    excusing_none(others, punched, excused.first)
    excusing_none(others, punched, others.size)
  }
}

// These two tie `can_excuse` to the rule that runs are judged by.
proof fn excusing_none(wanted: [Control], punched: [Control], first: Int) {
  claim can_excuse(wanted, punched, 0, first) == appear_in_order(wanted, punched)

  if wanted.size > 0 and punched.size > 0 {
    excusing_none(wanted, punched[..punched.size - 1], first)
    excusing_none(wanted[..wanted.size - 1], punched[..punched.size - 1], first)
  }
}

proof fn excusing_one(wanted: [Control], punched: [Control], visit: Int) {
  require 0 <= visit < wanted.size
  claim can_excuse(wanted, punched, 1, visit)
    == appear_in_order(wanted[..visit] + wanted[visit + 1..], punched)

  others = wanted[..wanted.size - 1]
  excusing_none(others, punched, visit)
  if punched.size == 0 { return }
  earlier = punched[..punched.size - 1]
  excusing_one(wanted, earlier, visit)
  if visit < others.size { excusing_one(others, earlier, visit) }
}
