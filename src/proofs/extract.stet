// Shows that an extract's index has just the region's part of the whole index.
part of extract

proof fn listings_are_covered(
  region: Text?,
  whole: Impact,
  index: [Listing],
  marks: [Bool],
  size: Int,
) {
  require 0 <= size <= whole.index.size, every listing in index { listing.is_true_of(whole, marks) }
  require index.map(listing => Int(listing.position))
    == range_list(0, size).filter(position => covers_position(region, whole, position))
  decreases size
  claim index.map(listing => whole.entries[listing.was])
    == whole.index[..size]
      .map(was => whole.entries[was])
      .filter(entry => covers(region, entry.place))

  if size > 0 {
    earlier = index[..index.size - Int(covers_position(region, whole, size - 1))]
    listings_are_covered(region, whole, earlier, marks, size - 1)
  }
}

proof fn index_is_narrowed(extract: Extract) {
  spec in_order = extract.whole.index.map(was => extract.whole.entries[was])
  claim extract.indexed() == in_order.filter(entry => covers(extract.region, entry.place))

  whole = extract.whole
  listings_are_covered(extract.region, whole, extract.index, extract.refile_marks, whole.index.size)
}

pub proof fn index_is_reordered(extract: Extract) {
  claim is_permutation(extract.indexed(), extract.converted())

  whole = extract.whole
  numbers = range_list(0, whole.entries.size)
  permutation_map(whole.index, numbers, was => whole.entries[was])
  prove numbers.map(was => whole.entries[was]) == whole.entries
  index_is_narrowed(extract)
}

proof fn merges_agree(extract: Extract) {
  claim extract.index.count(listing => listing.merges)
    == extract.converted().count(entry => collisions.merges(entry, extract.whole.entries))

  entries = extract.whole.entries
  index_is_reordered(extract)
  flags = extract.index.map(listing => listing.merges)
  prove flags == extract.indexed().map(entry => collisions.merges(entry, entries))
  permutation_map(
    extract.indexed(),
    extract.converted(),
    entry => collisions.merges(entry, entries),
  )
  prove flags.count_of(true)
    == extract.converted().map(entry => collisions.merges(entry, entries)).count_of(true)
}

// With no region, nothing is left out.
pub proof fn index_is_whole(extract: Extract) {
  require extract.region is none
  claim extract.index.size == extract.whole.index.size
  claim every at, listing in extract.index { listing.position == at }
}

proof fn places_are_narrowed(region: Text?, entries: [Entry]) {
  claim entries.filter(entry => covers(region, entry.place)).map(entry => entry.place)
    == entries.map(entry => entry.place).filter(place => covers(region, place))
}

// Every place of the region is either in the index or held for review, and only once.
pub proof fn keeps_each_place(extract: Extract, places: [Place]) {
  require is_permutation(extract.whole.indexed() + extract.whole.held, places)
  claim is_permutation(
    extract.indexed().map(entry => entry.place) + extract.held,
    places.filter(place => covers(extract.region, place)),
  )

  index_is_narrowed(extract)
  in_order = extract.whole.index.map(was => extract.whole.entries[was])
  prove in_order.map(entry => entry.place) == extract.whole.indexed()
  places_are_narrowed(extract.region, in_order)
}
