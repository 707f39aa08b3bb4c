// Facts about pieces and specks, for claims about cleaning.

import ../point { Point }
import ./rules { Chain, Piece, Scan }

pub proof fn joins_itself(scan: Scan, point: Point) {
  require scan.points.has(point)
  claim scan.joins(point, point)

  prove scan.is_chain(Chain { links: [point] }, point, point)
}

pub proof fn joins_next(scan: Scan, first: Point, last: Point, next: Point) {
  require scan.joins(first, last), scan.points.has(next), rules.touch(last, next, scan.gap)
  claim scan.joins(first, next)

  prove every chain: Chain {
    if scan.is_chain(chain, first, last) { scan.joins(first, next) }
  } by {
    prove scan.is_chain(Chain { links: chain.links + [next] }, first, next)
  }
}

// Whether no other point touches one of these.
spec fn is_closed(scan: Scan, members: [Point]) -> Bool {
  every member in members {
    every point in scan.points {
      if rules.touch(member, point, scan.gap) { members.has(point) }
    }
  }
}

proof fn chain_stays_in(
  scan: Scan,
  members: [Point],
  chain: Chain,
  first: Point,
  last: Point,
  at: Int,
) {
  require is_closed(scan, members), members.has(first), scan.is_chain(chain, first, last)
  require 0 <= at < chain.links.size
  decreases at
  claim members.has(chain.links[at])

  if at > 0 { chain_stays_in(scan, members, chain, first, last, at - 1) }
}

proof fn stays_in(scan: Scan, members: [Point], first: Point, last: Point) {
  require is_closed(scan, members), members.has(first), scan.joins(first, last)
  claim members.has(last)

  prove every chain: Chain {
    if scan.is_chain(chain, first, last) { members.has(last) }
  } by {
    chain_stays_in(scan, members, chain, first, last, chain.links.size - 1)
  }
}

proof fn joins_earlier(scan: Scan, earlier: Point, first: Point, last: Point) {
  require scan.joins(first, last), scan.points.has(earlier), rules.touch(earlier, first, scan.gap)
  claim scan.joins(earlier, last)

  prove every chain: Chain {
    if scan.is_chain(chain, first, last) { scan.joins(earlier, last) }
  } by {
    prove scan.is_chain(Chain { links: [earlier] + chain.links }, earlier, last)
  }
}

// What touches a speck is part of it.
pub proof fn speck_spreads(scan: Scan, speck: Point, point: Point) {
  require scan.points.has(speck), scan.points.has(point), rules.touch(speck, point, scan.gap)
  claim if scan.is_speck(speck) { scan.is_speck(point) }

  prove every other in scan.points {
    if scan.joins(point, other) { scan.joins(speck, other) }
  } by {
    joins_earlier(scan, speck, point, other)
  }
}

proof fn chain_shares_verdict(scan: Scan, chain: Chain, first: Point, last: Point, at: Int) {
  require scan.is_chain(chain, first, last), 0 <= at < chain.links.size
  decreases at
  claim scan.is_speck(chain.links[at]) == scan.is_speck(first)

  if at == 0 { return }
  chain_shares_verdict(scan, chain, first, last, at - 1)
  speck_spreads(scan, chain.links[at - 1], chain.links[at])

  // Touching goes both ways.
  speck_spreads(scan, chain.links[at], chain.links[at - 1])
}

// A piece is all speck or all artwork.
pub proof fn share_verdict(scan: Scan, first: Point, last: Point) {
  require scan.joins(first, last)
  claim scan.is_speck(first) == scan.is_speck(last) and scan.points.has(last)

  prove every chain: Chain {
    if scan.is_chain(chain, first, last) { scan.is_speck(first) == scan.is_speck(last) }
  } by {
    chain_shares_verdict(scan, chain, first, last, chain.links.size - 1)
  }
}

pub proof fn marked_is_artwork(scan: Scan, first: Point, marked: Point) {
  require scan.joins(first, marked), scan.is_marked(marked)
  claim not scan.is_speck(first)
}

// Whether these are different points of one piece.
pub spec fn are_in_piece(scan: Scan, first: Point, members: [Point]) -> Bool {
  members.all_distinct(member => member) and every member in members { scan.joins(first, member) }
}

pub proof fn large_is_artwork(scan: Scan, first: Point, members: [Point]) {
  require are_in_piece(scan, first, members), members.size > scan.speck_size
  claim not scan.is_speck(first)

  prove every piece: Piece {
    if members.all(member => piece.members.has(member)) { piece.members.size >= members.size }
  } by {
    pigeonhole(members, member => member, piece.members)
  }
}

// Whether a point touches no mark, and no artwork that isn't one of the members.
pub spec fn is_contained(scan: Scan, member: Point, members: [Point]) -> Bool {
  not scan.is_marked(member) and every point in scan.points {
    if rules.touch(member, point, scan.gap) { members.has(point) or scan.is_speck(point) }
  }
}

// A search needn't see the specks that have been set aside. If it missed one that it touches, then
// it's in a speck anyway.
pub proof fn small_is_speck(scan: Scan, first: Point, members: [Point]) {
  require are_in_piece(scan, first, members), members.has(first), members.size <= scan.speck_size
  require every member in members { is_contained(scan, member, members) }
  claim scan.is_speck(first)

  if scan.is_speck(first) { return }
  prove every member in members {
    every point in scan.points {
      if rules.touch(member, point, scan.gap) { members.has(point) }
    }
  } by {
    joins_next(scan, first, member, point)
    share_verdict(scan, first, point)
  }

  closed_is_speck(scan, first, Piece { members })
}

proof fn closed_is_speck(scan: Scan, first: Point, piece: Piece) {
  require is_closed(scan, piece.members), piece.members.has(first)
  require piece.members.size <= scan.speck_size
  require every member in piece.members { not scan.is_marked(member) }
  claim scan.is_speck(first)

  prove every other in scan.points {
    if scan.joins(first, other) { piece.members.has(other) }
  } by {
    stays_in(scan, piece.members, first, other)
  }
}

pub spec fn have_same_settings(a: Scan, b: Scan) -> Bool {
  a.gap == b.gap and a.speck_size == b.speck_size and a.marks == b.marks
}

// A piece is no speck in another scan that has all of the artwork.
pub proof fn stays_artwork(scan: Scan, other: Scan, first: Point) {
  require have_same_settings(scan, other), not scan.is_speck(first)
  require every point in scan.points { scan.is_speck(point) or other.points.has(point) }
  claim not other.is_speck(first)

  prove every chain: Chain {
    every last in scan.points {
      if scan.is_chain(chain, first, last) { other.joins(first, last) }
    }
  } by {
    prove every at in 0..chain.links.size { other.points.has(chain.links[at]) } by {
      chain_shares_verdict(scan, chain, first, last, at)
    }
  }
}
