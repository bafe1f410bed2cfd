// Lemmas about following links.
part of chains

proof fn goes_on(next: [Size?], member: Int, length: Int, steps: Int) {
  require length > 0, steps >= 0, reached(next, member, length) == member
  claim reached(next, member, steps) is not none

  if steps <= length {
    steps_add_up(next, member, steps, length - steps)
  } else {
    steps_add_up(next, member, length, steps - length)
    goes_on(next, member, length, steps - length)
  }
}

proof fn steps_add_up(next: [Size?], at: Int, first: Int, second: Int) {
  require first >= 0, second >= 0
  claim reached(next, at, first + second)
    == if reached(next, at, first) is some(middle) { reached(next, middle, second) } else { none }

  if first > 0 and next.get(at) is some(some(to)) { steps_add_up(next, to, first - 1, second) }
}

proof fn circling_goes_on(next: [Size?], ends: [End], at: Int, steps: Int) {
  require every row, end in ends {
    if end is :circles { leads_to_circling(next, ends, row) }
  }

  require ends.get(at) is some(:circles)
  claim reached(next, at, steps) is not none

  if steps > 0 and next.get(at) is some(some(to)) { circling_goes_on(next, ends, to, steps - 1) }
}
