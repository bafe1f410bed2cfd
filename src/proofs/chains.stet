// Lemmas about following links.
part of chains

proof fn goes_on(next: [Size?], member: Int, length: Int, steps: Int) {
  require length > 0, steps >= 0, reached(next, member, length) == member
  claim reached(next, member, steps) is not none

  if steps <= length {
    steps_add_up(next, member, steps, length - steps)
  } else {
    steps_add_up(next, member, length, steps - length)
    goes_on(next, member, length, steps - length)
  }
}

proof fn steps_add_up(next: [Size?], at: Int, first: Int, second: Int) {
  require first >= 0, second >= 0
  claim reached(next, at, first + second)
    == if reached(next, at, first) is some(middle) { reached(next, middle, second) } else { none }

  if first > 0 and next.get(at) is some(some(to)) { steps_add_up(next, to, first - 1, second) }
}

proof fn circling_goes_on(next: [Size?], ends: [End], at: Int, steps: Int) {
  require every row, end in ends {
    if end is :circles { leads_to_circling(next, ends, row) }
  }

  require ends.get(at) is some(:circles)
  claim reached(next, at, steps) is not none

  if steps > 0 and next.get(at) is some(some(to)) { circling_goes_on(next, ends, to, steps - 1) }
}

// A path of new rows, which goes on until it stops or meets a row that has been seen.
spec fn is_walk(next: [Size?], was_seen: [Bool], path: [Size]) -> Bool {
  is_closed(next, was_seen)
    and is_path(next, path)
    and path.all_distinct(at => at)
    and (every at in path { not was_seen[at] })
    and every at in path {
      if next[at] is some(to) { to < next.size and (was_seen[to] or path.has(to)) }
    }
}

spec fn links_back(next: [Size?], path: [Size], i: Int) -> Bool {
  any j, at in path { j <= i and next.get(path[path.size - 1]) == some(some(at)) }
}

// A row of a walk is only reached again if the last row links back to it, or to one before it.
proof fn only_returns_from_the_end(
  next: [Size?],
  was_seen: [Bool],
  path: [Size],
  i: Int,
  length: Int,
) {
  require is_walk(next, was_seen, path), 0 <= i < path.size, returns_to(next, path[i], length)
  claim links_back(next, path, i)

  if not links_back(next, path, i) and next[path[i]] is some(to) {
    stays_past(next, was_seen, path, i, to, length - 1)
  }
}

proof fn stays_past(next: [Size?], was_seen: [Bool], path: [Size], i: Int, at: Size, steps: Int) {
  require is_walk(next, was_seen, path), 0 <= i < path.size, not links_back(next, path, i)
  require at < next.size, was_seen[at] or any j in i + 1..path.size { path[j] == at }
  claim reached(next, at, steps) != Int(path[i])

  if steps > 0 and next[at] is some(to) { stays_past(next, was_seen, path, i, to, steps - 1) }
}
