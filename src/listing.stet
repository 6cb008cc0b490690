// Decides which lines a result has. It's given every pair, and a link with no road for every
// building. That link sorts just before the building's pairs, and is left out if there are any.
import ./optionals { as_list }
import ./sorter { Link }

// `listed` is all that `add` has returned.
pub type Listing {
  held: Link? = none,
  pub readonly given: ProofOnly<List<Link>> = proof_only([]),
  pub readonly listed: ProofOnly<List<Link>> = proof_only([]),
}
  // The held link is the latest and greatest, and all of the others have been dealt with.
  claim @held == @given.last()
  claim every link in @given { @held is some(latest) and link.order() <= latest.order() }
  claim every link: Link {
    @listed.count_of(link) == Int(@held != link and belongs(link, @given))
  }

// A pair belongs in the result, and so does a building that's in no pair.
spec fn belongs(link: Link, given: [Link]) -> Bool {
  given.has(link) and (link.value is not none or not is_in_a_pair(link.key, given))
}

spec fn is_in_a_pair(building: Int, links: [Link]) -> Bool {
  any link in links { link.key == building and link.value is not none }
}

pub fn Listing.new() -> Listing {
  claim result.given.is_empty() and result.listed.is_empty()

  Listing {}
}

// Returns the next line of the result, if this link settles one.
pub fn Listing.add(edit self, link: Link) -> Link? {
  claim @given == old @given + [link] and @listed == old @listed + as_list(result)

  var line: Link? = none
  if @held is some(previous) {
    // Dropping a repeat here would hide a fault in the tiles, which could lose pairs too.
    if previous.order() >= link.order() {
      panic("links come in order, each pair is found by one tile, and each id is unique")
    }

    if previous.value is not none or previous.key != link.key { line = previous }
  }

  @held = link
  @given = proof_only(@given + [link])
  @listed = proof_only(@listed + as_list(line))
  line
}

// Returns the last line, once every link has been added.
pub fn Listing.last_line(self) -> Link? {
  spec lines = @listed + as_list(result)

  // Each pair that was given is listed once, and no other is.
  claim every link: Link {
    if link.value is not none { lines.count_of(link) == Int(@given.has(link)) }
  }

  // A building is either in a pair or listed once as unaffected, and never both.
  claim every building: Int {
    alone = Link { key: building, value: none }
    lines.count_of(alone) == Int(@given.has(alone) and not is_in_a_pair(building, lines))
  }

  @held
}
