// The entries that the script wrote, and that don't answer for their key.
import ./dictionary { Dictionary, Entry }

pub data Override { loser: Entry, winner: Entry }

// Returns them sorted by key.
pub fn find(dictionary: Dictionary) -> List<Override> {
  // Every overridden entry is listed with the one that won.
  claim every _, history in dictionary.histories {
    every loser in history.entries {
      loser == history.winner or result.has(Override { loser, winner: history.winner })
    }
  }

  var overrides = List<Override>()
  for _, history in dictionary.histories {
    for loser in history.losers() { overrides.push(Override { loser, winner: history.winner }) }
  }

  overrides.sorted_by(override => override.loser.key[..])
}
