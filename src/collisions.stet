// Finds the names that merge.
import ./impact { Entry }

// Whether a different name has the same Latin spelling.
pub spec fn merges(entry: Entry, entries: [Entry]) -> Bool {
  any other in entries {
    other.trimmed_latin() == entry.trimmed_latin() and other.place.name != entry.place.name
  }
}

// It's all the entries with one Latin spelling, once each, and they merge.
spec fn is_collision(group: [Entry], entries: [Entry]) -> Bool {
  group.size > 0
    and group == entries.filter(entry => entry.trimmed_latin() == group[0].trimmed_latin())
    and merges(group[0], entries)
}

// Each entry that merges is in just one of the groups, and no other entry is in any.
pub spec fn are_collisions(groups: [List<Entry>], entries: [Entry]) -> Bool {
  (every group in groups { is_collision(group, entries) })
    and (every j in 0..groups.size {
      every i in 0..j { groups[i][0].trimmed_latin() != groups[j][0].trimmed_latin() }
    })
    and (every entry in entries {
      merges(entry, entries)
        == any group in groups { group[0].trimmed_latin() == entry.trimmed_latin() }
    })
    and groups.sum(group => group.size) == entries.count(entry => merges(entry, entries))
}

pub proof fn group_is_whole(group: [Entry], entries: [Entry], member: Entry) {
  require is_collision(group, entries), entries.has(member)
  claim if member.trimmed_latin() == group[0].trimmed_latin() { group.has(member) }
}

// Returns each group of entries in which different names have the same Latin spelling.
pub fn find(entries: [Entry]) -> List<List<Entry>> {
  claim are_collisions(result, entries)

  // The next two follow from that. They stay because they don't use `merges` or `is_collision`, so
  // a slip in one of those can't change them too.

  // Distinct names that become identical are always reported together.
  claim every one in entries {
    every other in entries {
      if one.trimmed_latin() == other.trimmed_latin() and one.place.name != other.place.name {
        any group in result { group.has(one) and group.has(other) }
      }
    }
  }

  // Nothing else is reported. Two villages that already share a name haven't merged.
  claim every group in result {
    (every entry in group {
      entries.has(entry) and entry.trimmed_latin() == group[0].trimmed_latin()
    }) and any entry in group { entry.place.name != group[0].place.name }
  }

  by_name = entries.group_by(entry => copy entry.trimmed_latin())
  groups = by_name.values()
  prove every group in groups {
    group.size > 0
      and group == entries.filter(entry => entry.trimmed_latin() == group[0].trimmed_latin())
  }

  prove every j in 0..groups.size {
    every i in 0..j { groups[i][0].trimmed_latin() != groups[j][0].trimmed_latin() }
  }

  prove every group in groups {
    every entry in group { merges(entry, entries) == has_distinct_names(group) }
  }

  proof sum_by_groups(
    entries,
    entry => copy entry.trimmed_latin(),
    by_name,
    entry => Int(merges(entry, entries)),
  )
  prove every group in groups {
    group.sum(entry => Int(merges(entry, entries)))
      == if has_distinct_names(group) { group.size } else { 0 }
  }

  found = groups.filter(has_distinct_names)
  prove found.sum(group => group.size) == entries.count(entry => merges(entry, entries))
  prove every group in found { is_collision(group, entries) }
  prove every j in 0..found.size {
    every i in 0..j { found[i][0].trimmed_latin() != found[j][0].trimmed_latin() }
  }

  found
}

fn has_distinct_names(group: [Entry]) -> Bool {
  group.any(entry => entry.place.name != group[0].place.name)
}
