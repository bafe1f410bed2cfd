// Takes one step at a time. A walk with more steps than there are rows has met itself.
fn plain_end(next: [Size?], start: Size) -> End {
  var at = start
  for steps in 0..=next.size { at = next[at] else return :settles(at, steps) }
  :circles
}

fn comes_back(next: [Size?], start: Size) -> Bool {
  var at = start
  for _ in 0..next.size {
    at = next[at] else return false
    if at == start { return true }
  }

  false
}

test "every way of linking five rows agrees with a plain walk" {
  for code in 0..6.pow(5) {
    next = List.filled_by(5, at => Size.of(code / 6.pow(at) % 6 - 1))
    expect follow(next) == List.filled_by(5, at => plain_end(next, at))

    circles = find_circles(next)
    for at in 0..5 {
      expect circles.sum(circle => circle.count(member => member == at))
        == Int(comes_back(next, at))
    }

    for circle in circles {
      for i, member in circle { expect next[member] == circle[(i + 1) % circle.size] }
    }
  }
}
