// Finds the names that merge.
import ./impact { Entry }

// Returns each group of entries in which different names have the same Latin spelling.
pub fn find(entries: [Entry]) -> List<List<Entry>> {
  // Distinct names that become identical are always reported together.
  claim every one in entries {
    every other in entries {
      if one.new_name() == other.new_name() and one.place.name != other.place.name {
        any group in result { group.has(one) and group.has(other) }
      }
    }
  }

  // Nothing else is reported. Two villages that already share a name haven't merged.
  claim every group in result {
    (every entry in group {
      entries.has(entry) and entry.new_name() == group[0].new_name()
    }) and any entry in group { entry.place.name != group[0].place.name }
  }

  entries.group_by(entry => entry.new_name()).values().filter(has_distinct_names)
}

fn has_distinct_names(group: [Entry]) -> Bool {
  group.any(entry => entry.place.name != group[0].place.name)
}
