// Follows corrections that lead to further corrections. Rows are known by their positions, and
// `next[at]` is the row that corrects that row's answer, if one does.
part proofs/chains

pub type End = settles(last: Size, steps: Int) | circles

// The row that's reached after some steps, or none if the corrections stop sooner.
pub spec fn reached(next: [Size?], at: Int, steps: Int) -> Int? {
  if steps <= 0 { return at }
  some(some(to)) = next.get(at) else return none
  reached(next, to, steps - 1)
}

// A number of steps, with no limit.
pub spec data Steps { count: Int }

pub spec fn never_stops(next: [Size?], at: Int) -> Bool {
  every steps: Steps { reached(next, at, steps.count) is not none }
}

pub spec fn stops_at(next: [Size?], at: Int, last: Int, steps: Int) -> Bool {
  steps >= 0 and reached(next, at, steps) == last and 0 <= last < next.size and next[last] is none
}

pub spec fn is_true_end(next: [Size?], at: Int, end: End) -> Bool {
  match end {
    :settles(last, steps) => stops_at(next, at, last, steps)
    :circles => never_stops(next, at)
  }
}

// Each row but the last leads to the one after it.
pub spec fn is_path(next: [Size?], rows: [Size]) -> Bool {
  (every at in rows { at < next.size }) and every i in 1..rows.size { next[rows[i - 1]] == rows[i] }
}

pub spec fn is_circle(next: [Size?], rows: [Size]) -> Bool {
  rows.size > 0
    and is_path(next, rows)
    and next[rows[rows.size - 1]] == rows[0]
    and rows.all_distinct(at => at)
}

pub spec fn returns_to(next: [Size?], at: Int, length: Int) -> Bool {
  length > 0 and reached(next, at, length) == at
}

pub spec fn is_listed(circles: [List<Size>], at: Int) -> Bool {
  any circle in circles {
    any member in circle { member == at }
  }
}

// No link leads from a marked row to an unmarked one.
spec fn is_closed(next: [Size?], marks: [Bool]) -> Bool {
  marks.size == next.size and every at in 0..next.size {
    if marks[at] and next[at] is some(to) { to < next.size and marks[to] }
  }
}

spec fn settled_ends_are_true(next: [Size?], ends: [End]) -> Bool {
  every at, end in ends {
    if end is :settles(last, steps) { stops_at(next, at, last, steps) }
  }
}

spec fn leads_to_circling(next: [Size?], ends: [End], at: Int) -> Bool {
  next.get(at) is some(some(to)) and ends.get(to) is some(:circles)
}

// Finds where every row's corrections end, visiting each row once.
pub fn follow(next: [Size?]) -> List<End> {
  claim result.size == next.size
  claim every at in 0..next.size { is_true_end(next, at, result[at]) }

  // A row counts as circling until it's shown to settle, so a walk that meets itself needs no case.
  var ends = List.filled(next.size, End.circles), is_seen = List.filled(next.size, false)
  for start in 0..next.size {
    invariant every at in 0..start { is_seen[at] }
    invariant is_closed(next, is_seen)
    invariant every at in 0..next.size {
      (ends[at] is :circles) == (not is_seen[at] or leads_to_circling(next, ends, at))
    }

    path = walk(next, start, edit is_seen)
    settle(next, path, edit ends)
  }

  prove every at in 0..next.size, steps: Steps {
    if ends[at] is :circles { reached(next, at, steps.count) is not none }
  } by {
    circling_goes_on(next, ends, at, steps.count)
  }

  ends
}

// Works out the ends of a walk's rows, from its last to its first.
fn settle(next: [Size?], path: [Size], edit ends: [End]) {
  proved require ends.size == next.size, is_path(next, path)
  proved require settled_ends_are_true(next, ends), every at in path { ends[at] is :circles }
  claim settled_ends_are_true(next, ends)
  claim every at in path { (ends[at] is :circles) == leads_to_circling(next, ends, at) }
  claim every at in 0..next.size { path.has(at) or ends[at] == (old ends)[at] }

  spec circles = path.size > 0 and leads_to_circling(next, ends, path[path.size - 1])
  for i, at in reverse path {
    invariant if circles or i == path.size {
      every row in 0..next.size { ends[row] == (old ends)[row] }
    }

    invariant if not circles {
      every j in i..path.size { ends[path[j]] is not :circles }
    }

    ends[at] = end_from(next, ends, at)
  }
}

fn end_from(next: [Size?], ends: [End], at: Size) -> End {
  to = next[at] else return :settles(at, 0)
  match ends[to] {
    :settles(last, steps) => :settles(last, steps + 1)
    :circles => :circles
  }
}

// Returns each circle once, as its rows in the order that they lead to each other.
pub fn find_circles(next: [Size?]) -> List<List<Size>> {
  // All that's listed is a circle, every row that leads back to itself is listed, and none twice.
  claim every circle in result { is_circle(next, circle) }
  claim every at in 0..next.size, length: Steps {
    if returns_to(next, at, length.count) { is_listed(result, at) }
  }

  claim every i, circle in result {
    every at in circle, j in 0..i { not result[j].has(at) }
  }

  var circles = List<List<Size>>(), is_seen = List.filled(next.size, false)
  for start in 0..next.size {
    invariant every circle in circles { is_circle(next, circle) }
    invariant every circle in circles {
      every at in circle { is_seen[at] }
    }

    invariant every at in 0..next.size, length: Steps {
      if is_seen[at] and returns_to(next, at, length.count) { is_listed(circles, at) }
    }

    spec was_seen = is_seen
    path = walk(next, start, edit is_seen)
    if path.last() is some(last) and next[last] is some(to) and path.find(to) is some(first) {
      circles.push(path[first..])
    }

    prove every i in 0..path.size, length: Steps {
      if returns_to(next, path[i], length.count) { is_listed(circles, path[i]) }
    } by {
      only_returns_from_the_end(next, was_seen, path, i, length.count)
    }
  }

  circles
}

// Returns the rows from `start` to the end, or up to one that has been seen, and marks them as
// seen.
fn walk(next: [Size?], start: Size, edit is_seen: [Bool]) -> List<Size> {
  proved require is_seen.size == next.size
  claim is_path(next, result), result.all_distinct(at => at)
  claim every at in result { not (old is_seen)[at] }
  claim every at in 0..next.size { is_seen[at] == ((old is_seen)[at] or result.has(at)) }
  claim start < next.size and is_seen[start]
  claim if is_closed(next, old is_seen) { is_closed(next, is_seen) }

  var path = List<Size>(), position: Size? = start
  while position is some(at) and not is_seen[at] {
    invariant position == if path.is_empty() { some(start) } else { next[path[path.size - 1]] }
    invariant path.is_empty() or path[0] == start

    is_seen[at] = true
    path.push(at)
    position = next[at]
  }

  path
}

// A row that's on a circle, or that leads to one, is never given an end.
pub proof fn circles_never_settle(
  next: [Size?],
  at: Int,
  lead: Int,
  member: Int,
  length: Int,
  end: End,
) {
  require lead >= 0, reached(next, at, lead) == member
  require length > 0, reached(next, member, length) == member
  require is_true_end(next, at, end)
  claim end is :circles

  if end is :settles(last, steps) {
    goes_on(next, member, length, steps + 1)
    steps_add_up(next, at, lead, steps + 1)
    steps_add_up(next, at, steps, lead + 1)
  }
}

// Corrections that never stop are on a circle, or lead into one.
pub proof fn endless_corrections_reach_a_circle(next: [Size?], at: Int) {
  require never_stops(next, at)
  claim any lead in 0..=next.size, total in 0..=next.size {
    reached(next, at, lead) is some(member) and returns_to(next, member, total - lead)
  }

  // There are more steps than rows, so two of them reach the same row.
  prove every steps in 0..=next.size {
    reached(next, at, steps) is some(row) and 0 <= row < next.size
  } by {
    steps_add_up(next, at, steps, 1)
  }

  rows = range_list(0, next.size + 1).map(steps => reached(next, at, steps) else 0)
  if rows.all_distinct(row => row) { pigeonhole_in_range(rows, row => row, 0, next.size) }
}
