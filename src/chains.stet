// Follows corrections that lead to further corrections. Rows are known by their positions, and
// `next[at]` is the row that corrects that row's answer, if one does.

pub type End = settles(last: Size, steps: Int) | circles

// The row that's reached after some steps, or none if the corrections stop sooner.
pub spec fn reached(next: [Size?], at: Int, steps: Int) -> Int? {
  if steps <= 0 { return at }
  some(some(to)) = next.get(at) else return none
  reached(next, to, steps - 1)
}

pub spec fn is_true_end(next: [Size?], at: Int, end: End) -> Bool {
  if end is :settles(last, steps) {
    steps >= 0 and reached(next, at, steps) == last and last < next.size and next[last] is none
  }
}

// Finds where every row's corrections end, visiting each row once.
pub fn follow(next: [Size?]) -> List<End> {
  claim result.size == next.size
  claim every at in 0..next.size { is_true_end(next, at, result[at]) }

  // A row counts as circling until it's shown to settle, so a walk that meets itself needs no case.
  var ends = List.filled(next.size, End.circles), is_seen = List.filled(next.size, false)
  for start in 0..next.size {
    path = walk(next, start, edit is_seen)
    for at in reverse path { ends[at] = end_from(next, ends, at) }
  }

  ends
}

fn end_from(next: [Size?], ends: [End], at: Size) -> End {
  to = next[at] else return :settles(at, 0)
  match ends[to] {
    :settles(last, steps) => :settles(last, steps + 1)
    :circles => :circles
  }
}

// Returns each circle once, as its rows in the order that they lead to each other.
pub fn find_circles(next: [Size?]) -> List<List<Size>> {
  var circles = List<List<Size>>(), is_seen = List.filled(next.size, false)
  for start in 0..next.size {
    path = walk(next, start, edit is_seen)
    if path.last() is some(last) and next[last] is some(to) and path.find(to) is some(first) {
      circles.push(path[first..])
    }
  }

  circles
}

// Returns the rows from `start` to the end, or up to one that has been seen, and marks them as
// seen.
fn walk(next: [Size?], start: Size, edit is_seen: [Bool]) -> List<Size> {
  var path = List<Size>(), position: Size? = start
  while position is some(at) and not is_seen[at] {
    is_seen[at] = true
    path.push(at)
    position = next[at]
  }

  path
}

// A row that's on a circle, or that leads to one, is never given an end.
pub proof fn circles_never_settle(
  next: [Size?],
  at: Int,
  lead: Int,
  member: Int,
  length: Int,
  end: End,
) {
  require lead >= 0, reached(next, at, lead) == member
  require length > 0, reached(next, member, length) == member
  require is_true_end(next, at, end)
  claim end is :circles

  if end is :settles(last, steps) {
    goes_on(next, member, length, steps + 1)
    steps_add_up(next, at, lead, steps + 1)
    steps_add_up(next, at, steps, lead + 1)
  }
}

proof fn goes_on(next: [Size?], member: Int, length: Int, steps: Int) {
  require length > 0, steps >= 0, reached(next, member, length) == member
  claim reached(next, member, steps) is not none

  if steps <= length {
    steps_add_up(next, member, steps, length - steps)
  } else {
    steps_add_up(next, member, length, steps - length)
    goes_on(next, member, length, steps - length)
  }
}

proof fn steps_add_up(next: [Size?], at: Int, first: Int, second: Int) {
  require first >= 0, second >= 0
  claim reached(next, at, first + second)
    == if reached(next, at, first) is some(middle) { reached(next, middle, second) } else { none }

  if first > 0 and next.get(at) is some(some(to)) { steps_add_up(next, to, first - 1, second) }
}
