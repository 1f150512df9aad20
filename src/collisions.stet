// Finds the names that merge.
import ./impact { Entry }

// Whether a different name has the same Latin spelling.
pub spec fn merges(entry: Entry, entries: [Entry]) -> Bool {
  any other in entries {
    other.new_name() == entry.new_name() and other.place.name != entry.place.name
  }
}

// It's all the entries with one Latin spelling, once each, and they merge.
spec fn is_collision(group: [Entry], entries: [Entry]) -> Bool {
  group.size > 0
    and group == entries.filter(entry => entry.new_name() == group[0].new_name())
    and merges(group[0], entries)
}

// Each entry that merges is in just one of the groups, and no other entry is in any.
pub spec fn are_collisions(groups: [List<Entry>], entries: [Entry]) -> Bool {
  (every group in groups { is_collision(group, entries) })
    and (every j in 0..groups.size {
      every i in 0..j { groups[i][0].new_name() != groups[j][0].new_name() }
    })
    and (every entry in entries {
      merges(entry, entries) == any group in groups { group[0].new_name() == entry.new_name() }
    })
    and groups.sum(group => group.size) == entries.count(entry => merges(entry, entries))
}

pub proof fn group_is_whole(group: [Entry], entries: [Entry], member: Entry) {
  require is_collision(group, entries), entries.has(member)
  claim if member.new_name() == group[0].new_name() { group.has(member) }
}

// Returns each group of entries in which different names have the same Latin spelling.
pub fn find(entries: [Entry]) -> List<List<Entry>> {
  claim are_collisions(result, entries)

  // Distinct names that become identical are always reported together.
  claim every one in entries {
    every other in entries {
      if one.new_name() == other.new_name() and one.place.name != other.place.name {
        any group in result { group.has(one) and group.has(other) }
      }
    }
  }

  // Nothing else is reported. Two villages that already share a name haven't merged.
  claim every group in result {
    (every entry in group {
      entries.has(entry) and entry.new_name() == group[0].new_name()
    }) and any entry in group { entry.place.name != group[0].place.name }
  }

  by_name = entries.group_by(entry => copy entry.new_name())
  groups = by_name.values()
  prove every group in groups {
    group.size > 0 and group == entries.filter(entry => entry.new_name() == group[0].new_name())
  }

  prove every j in 0..groups.size {
    every i in 0..j { groups[i][0].new_name() != groups[j][0].new_name() }
  }

  prove every group in groups {
    every entry in group { merges(entry, entries) == has_distinct_names(group) }
  }

  proof sum_by_groups(
    entries,
    entry => copy entry.new_name(),
    by_name,
    entry => Int(merges(entry, entries)),
  )
  prove every group in groups {
    group.sum(entry => Int(merges(entry, entries)))
      == if has_distinct_names(group) { group.size } else { 0 }
  }

  found = groups.filter(has_distinct_names)
  prove found.sum(group => group.size) == entries.count(entry => merges(entry, entries))
  prove every group in found { is_collision(group, entries) }
  prove every j in 0..found.size {
    every i in 0..j { found[i][0].new_name() != found[j][0].new_name() }
  }

  found
}

fn has_distinct_names(group: [Entry]) -> Bool {
  group.any(entry => entry.place.name != group[0].place.name)
}
