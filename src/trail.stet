// Which of a name's entries, or comments, follow it from one dictionary to the next.

pub type Trail<T: Key + Copy> {
  pub readonly following: Set<T>,  // what the name has brought from the dictionaries that it had
  pub readonly taken: Set<T>,      // what other tables have taken in from those, or from this one
  is_sifted: Bool,                 // This saves going through all that follows each time.
}
  claim if @is_sifted {
    every item in @following { not @taken.has(item) }
  }

pub fn Trail.new<T: Key + Copy>() -> Trail<T> {
  Trail { following: Set(), taken: Set(), is_sifted: true }
}

// Another table has taken in what the dictionary holds, and so what follows too.
pub fn Trail.mark_taken(edit self, held: [T]) {
  from held
  claim identical(@following, old @following)
  claim every item: T {
    @taken.has(item) == ((old @taken).has(item) or held.has(item) or @following.has(item))
  }

  @taken.extend(held)
  @taken.add_all(@following)
  @is_sifted = false
}

// The name leaves a dictionary that held these. Only what no table has taken goes with it.
pub fn Trail.move_on(edit self, held: [T]) {
  from held
  claim identical(@taken, old @taken)
  claim every item: T {
    @following.has(item)
      == (((old @following).has(item) or held.has(item)) and not @taken.has(item))
  }

  if not @is_sifted { @following = @following.difference(@taken) }
  @is_sifted = true
  for item in held {
    if not @taken.has(item) { @following.add(item) }
  }
}

// The smaller goes into the larger, so that a long trail is never copied.
pub fn Trail.join(edit self, take other: Trail<T>) {
  claim every item: T {
    @following.has(item) == ((old @following).has(item) or (old other).following.has(item))
      and @taken.has(item) == ((old @taken).has(item) or (old other).taken.has(item))
  }

  if other.size() > @size() { swap(edit self, edit other) }
  if other.size() > 0 { @is_sifted = false }
  @following.add_all(other.following)
  @taken.add_all(other.taken)
}

fn Trail.size(self) -> Int { @following.size + @taken.size }
