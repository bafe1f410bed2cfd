// The entries that the script wrote, and that don't answer for their key.
import ./dictionary { Dictionary, Entry, Fate }

// An entry that lost, and what became of its key.
pub data Override { loser: Entry, fate: Fate }

spec fn is_true_of(dictionary: Dictionary, override: Override) -> Bool {
  key = override.loser.key
  dictionary.remembers(key, override.loser)
    and dictionary.winner(key) != override.loser
    and dictionary.fate(key) == override.fate
}

// Returns them sorted by key, and then in the script's order.
pub fn find(dictionary: Dictionary) -> List<Override> {
  // Every overridden entry is listed with the one that won.
  claim every _, history in dictionary.histories {
    every loser in history.entries {
      history.fate == :won(loser) or result.has(Override { loser, fate: history.fate })
    }
  }

  // Only entries that lost are listed, each with what became of its own key.
  claim every override in result { is_true_of(dictionary, override) }

  // None is listed twice.
  claim result.all_distinct(override => override.loser)

  var overrides = List<Override>()
  for _, history in dictionary.histories {
    invariant overrides.all_distinct(override => override.loser)
    invariant every override in overrides { not _rest.has(override.loser.key) }

    overrides.append(history.losers().map(loser => Override { loser, fate: history.fate }))
  }

  overrides.sorted_by(override => (override.loser.key[..], override.loser.number))
}
