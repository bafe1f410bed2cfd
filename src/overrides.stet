// The entries that the script wrote, and that don't answer for their key.
import ./dictionary { Dictionary, Entry, Fate }

// An entry that lost, and what became of its key.
pub data Override { loser: Entry, fate: Fate }

// Returns them sorted by key, and then in the script's order.
pub fn find(dictionary: Dictionary) -> List<Override> {
  // Every overridden entry is listed with the one that won.
  claim every _, history in dictionary.histories {
    every loser in history.entries {
      history.fate == :won(loser) or result.has(Override { loser, fate: history.fate })
    }
  }

  var overrides = List<Override>()
  for _, history in dictionary.histories {
    for loser in history.losers() { overrides.push(Override { loser, fate: history.fate }) }
  }

  overrides.sorted_by(override => (override.loser.key[..], override.loser.number))
}
