// The entries that the script wrote, and that don't answer for their key.
import ./dictionary { Dictionary, Entry, Fate }

// An entry that lost, with its key's winner or else the line that removed it.
pub data Override { loser: Entry, fate: Fate }

spec fn is_true_of(dictionary: Dictionary, override: Override) -> Bool {
  key = override.loser.key
  dictionary.remembers(key, override.loser)
    and dictionary.winner(key) != override.loser
    and dictionary.winner(key) == if override.fate is :won(winner) { some(winner) } else { none }
}

// Returns them sorted by key, and then in the script's order.
pub fn find(dictionary: Dictionary) -> List<Override> {
  // Every overridden entry is listed with the one that won.
  claim every _, history in dictionary.histories {
    every loser in history.entries {
      history.fate == :won(loser) or result.has(Override { loser, fate: history.fate_of(loser) })
    }
  }

  // Only entries that lost are listed, each with its own key's winner if there is one.
  claim every override in result { is_true_of(dictionary, override) }

  // None is listed twice.
  claim result.all_distinct(override => override.loser)

  var overrides = List<Override>()
  for _, history in dictionary.histories {
    invariant overrides.all_distinct(override => override.loser)
    invariant every override in overrides { not _rest.has(override.loser.key) }

    overrides.append(history.losers()
      .map(loser => Override { loser, fate: history.fate_of(loser) }))
  }

  overrides.sorted_by(override => (override.loser.key[..], override.loser.number))
}
