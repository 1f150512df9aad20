// Narrows a proposal's findings to one region's places. The findings are always those of the whole
// register, and the region only decides which of them are listed and counted. With no region, an
// extract has them all.
part proofs/extract

import printf
import ./collisions
import ./conversion { Reversibility }
import ./impact { Entry, Impact }
import ./movement
import ./register { Place }

// A converted place, with its positions in the whole register's new index and in its old one.
pub data Listing { position: Size, was: Size, merges: Bool, is_refiled: Bool }

pub type Extract {
  pub readonly region: Text?,
  pub readonly whole: Impact,
  pub readonly index: List<Listing>,
  pub readonly held: List<Place>,
  pub readonly collisions: List<List<Entry>>,
  // These are the whole register's, with a mark for each position in its index.
  pub readonly all_collisions: ProofOnly<List<List<Entry>>>,
  pub readonly refile_marks: ProofOnly<List<Bool>>,
}
  claim collisions.are_collisions(@all_collisions, @whole.entries)
  claim movement.is_fewest(@refile_marks, @whole.index)

  // Each list has just the region's part, in the order that it has in the whole report.
  claim @index.map(listing => Int(listing.position)) == positions_in(@region, @whole)
  claim @held == @whole.held.filter(place => covers(@region, place))
  claim @collisions == @all_collisions.filter(group => covers_any(@region, group))
  claim every listing in @index { listing.is_true_of(@whole, @refile_marks) }

pub fn Extract.new(take whole: Impact, region: Text? = none) -> Extract {
  claim identical(result.whole, old whole) and result.region == region

  var groups = collisions.find(whole.entries)
  marks = movement.to_refile(whole.index)
  index = listings(whole, region, groups, marks)
  held = whole.held.filter(place => covers(region, place))
  spec all_groups = groups
  groups.retain(group => group.any(entry => covers(region, entry.place)))
  Extract {
    region,
    whole,
    index,
    held,
    collisions: groups,
    all_collisions: proof_only(all_groups),
    refile_marks: proof_only(marks),
  }
}

pub fn covers(region: Text?, place: Place) -> Bool {
  // The claims call this, so a change here would otherwise change them too.
  claim if region is some(wanted) { result == (place.region == :named(wanted)) } else { result }

  region is none or (place.region is :named(name) and name == region)
}

fn listings(whole: Impact, region: Text?, groups: [List<Entry>], marks: [Bool]) -> List<Listing> {
  proved require collisions.are_collisions(groups, whole.entries), marks.size == whole.index.size
  claim result.map(listing => Int(listing.position)) == positions_in(region, whole)
  claim every listing in result { listing.is_true_of(whole, marks) }

  merged = Set.of(groups.map(group => copy group[0].trimmed_latin()))
  var index = List<Listing>()
  for position, was in whole.index {
    invariant index.map(listing => Int(listing.position))
      == range_list(0, position).filter(done => covers_position(region, whole, done))

    entry = whole.entries[was]
    if not covers(region, entry.place) { continue }
    merges = merged.has(entry.trimmed_latin())
    index.push(Listing { position, was, merges, is_refiled: marks[position] })
  }

  index
}

pub fn Extract.entry(self, listing: Listing) -> read Entry { @whole.entries[listing.was] }

pub fn Extract.count_merged(self) -> Int {
  claim result == @converted().count(entry => collisions.merges(entry, @whole.entries))

  proof merges_agree(self)
  @index.count(listing => listing.merges)
}

pub fn Extract.count_with_verdict(self, reversibility: Reversibility) -> Int {
  claim result == @converted().count(entry => entry.reversibility == reversibility)

  @whole.entries.count(
    entry => entry.reversibility == reversibility and covers(@region, entry.place)
  )
}

// Takes the whole register's places, since one with an unclear region could be any office's.
pub fn heading(region: Str, places: [Place]) -> Text {
  var text = "Region: {printf.replace_control_chars(region)}\n"
  unclear = register.with_unclear_region(places)
  if unclear.first() is some(first) {
    id = printf.replace_control_chars(first.id)
    text.add("Places with an unclear region: {unclear.size} (the first is {id})\n")
  }

  text
}

// Names that become identical are always reported together, even across a region's border. So a
// collision is kept whole if it has any of the region's places.
spec fn covers_any(region: Text?, group: [Entry]) -> Bool {
  any entry in group { covers(region, entry.place) }
}

// Where the region's places are in the whole index.
spec fn positions_in(region: Text?, whole: Impact) -> [Int] {
  range_list(0, whole.index.size).filter(position => covers_position(region, whole, position))
}

spec fn covers_position(region: Text?, whole: Impact, position: Int) -> Bool {
  was = whole.index.get(position) else return false
  entry = whole.entries.get(was) else return false
  covers(region, entry.place)
}

// All that it says comes from the whole register, whatever the region is.
spec fn Listing.is_true_of(self, whole: Impact, refile_marks: [Bool]) -> Bool {
  whole.index.get(@position) == @was
    and whole.entries.get(@was) is some(entry)
    and @merges == collisions.merges(entry, whole.entries)
    and refile_marks.get(@position) == @is_refiled
}

// The region's converted places, in the old index's order.
pub spec fn Extract.converted(self) -> [Entry] {
  @whole.entries.filter(entry => covers(@region, entry.place))
}

// The same places, in the new index's order.
pub spec fn Extract.indexed(self) -> [Entry] { @index.map(listing => @whole.entries[listing.was]) }

// An office is shown every name that one of its own merges with, wherever that place is.
pub proof fn no_collision_is_parted(extract: Extract, own: Entry, other: Entry) {
  require extract.whole.entries.has(own), extract.whole.entries.has(other)
  require covers(extract.region, own.place)
  require own.trimmed_latin() == other.trimmed_latin(), own.place.name != other.place.name
  claim any group in extract.collisions { group.has(own) and group.has(other) }

  if extract.all_collisions.first_where(group => group[0].trimmed_latin() == own.trimmed_latin())
      is some(group) {
    collisions.group_is_whole(group, extract.whole.entries, own)
  }
}
