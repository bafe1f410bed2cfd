// Finds the dictionaries that lose their last name to `del`, and that no audited table takes in.
import ./script { Deletion, Script }
import ./trail { Trail }

// The deleted dictionaries that one has merged or copied, directly or through others. They follow a
// reused name just as their comments do.
data Sources {
  merged: Set<Size> = Set(),
  trail: Trail<Size> = Trail(),
  has_unknown_entries: Bool = false,
}

fn Sources.merge(edit self, other: Sources) {
  @merged.add_all(other.merged)
  @merged.add_all(other.trail.following)
  if other.has_unknown_entries { @has_unknown_entries = true }
}

fn Sources.supersede(edit self, take earlier: Sources) {
  if @has_unknown_entries { @merge(earlier) }
  earlier.trail.move_on(earlier.merged.keys())
  @trail.join(take earlier.trail)
}

// Returns them by their numbers, in the order of their deletion.
pub fn find_unseen(script: Script, audited: [Size]) -> Map<Size, Deletion> {
  var deletions = Map<Size, Deletion>()
  for step in script.steps {
    if step.action is :delete(deletion) { deletions[step.dictionary] = deletion }
  }

  var sources = List.filled(script.dictionary_count, Sources {})
  for step in script.steps {
    target = step.dictionary
    match step.action {
      :merge(source, _) if source != target => {
        sources.edit_two(target, source, (into, from) => into.merge(from))
        if deletions.has(source) { sources[target].merged.add(source) }
      }
      :supersede(earlier, _) =>
        sources[target].supersede(replace(edit sources[earlier], Sources {}))
      :mark_taken => sources[target].trail.mark_taken(sources[target].merged.keys())
      :doubt(doubt) if doubt.hides_entries() => sources[target].has_unknown_entries = true
      :delete(_) => sources[target] = Sources {}  // Or a long line of copies would fill the memory.
      else => {}
    }
  }

  var seen = Set<Size>()
  for table in audited {
    seen.add_all(sources[table].merged)
    seen.add_all(sources[table].trail.following)
    seen.add_all(sources[table].trail.taken)
  }

  deletions.retain((dictionary, _) => not seen.has(dictionary))
  deletions
}
