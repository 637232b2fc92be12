// Shares a route's outage objective among its hops.

pub type Weight = Int where 1 <= it <= 1_000_000      // a hop's length in meters
pub type Total = Int where 0 <= it <= 31_536_000_000  // an objective in milliseconds

// What a hop's share goes by.
pub type Basis = fixed(Total) | by_length(Weight)

// The sum of the fixed shares of the first `count` hops.
pub spec fn fixed_among(bases: [Basis], count: Int) -> Int {
  bases[..count].sum(basis => if basis is :fixed(share) { share } else { 0 })
}

pub fn fixed_total(bases: [Basis]) -> Int {
  claim result == fixed_among(bases, bases.size)

  bases.sum(basis => if basis is :fixed(share) { Int(share) } else { 0 })
}

// How many of the first `count` hops share by length.
pub spec fn sharing_among(bases: [Basis], count: Int) -> Int {
  bases[..count].count(basis => basis is :by_length(_))
}

// The lengths of the hops that share by length, in order.
pub fn sharing_lengths(bases: [Basis]) -> List<Weight> {
  claim result.size == sharing_among(bases, bases.size)
  claim every at, basis in bases {
    if basis is :by_length(length) { result.get(sharing_among(bases, at)) == length }
  }

  bases.filter_map(basis => if basis is :by_length(length) { length } else { none })
}

// Whether shares can add up to the objective and leave each fixed one as it is.
pub fn can_allot(objective: Total, bases: [Basis]) -> Bool {
  left = objective - fixed_total(bases)
  left == 0 or (left > 0 and bases.any(basis => basis is :by_length(_)))
}

// Nothing is refused that could be allotted in any way at all.
pub proof fn refuses_only_the_impossible(objective: Total, bases: [Basis], shares: [Total]) {
  require 1 <= bases.size == shares.size and shares.sum() == objective
  require every at, basis in bases {
    if basis is :fixed(share) { shares[at] == share }
  }

  claim can_allot(objective, bases)
}

// Returns each hop's share of the objective, in the order of `bases`.
pub fn allot(objective: Total, bases: [Basis]) -> List<Int> {
  require can_allot(objective, bases)
  claim result.size == bases.size
  claim result.sum() == objective
  claim every share in result { 0 <= share <= objective }
  claim every at, basis in bases {
    match basis {
      :fixed(share) => result[at] == share
      :by_length(_) => result[at]
        == apportion(objective - fixed_total(bases), sharing_lengths(bases))[sharing_among(
          bases, at,
        )]
    }
  }

  // With no fixed share, the whole objective goes by length.
  claim if bases.size >= 1 and sharing_among(bases, bases.size) == bases.size {
    result == apportion(objective, sharing_lengths(bases))
  }

  (left, lengths) = (objective - fixed_total(bases), sharing_lengths(bases))
  by_length: List<Int> = if lengths.is_empty() { [] } else { apportion(left, lengths) }
  var shares = List<Int>(), taken = 0
  for at, basis in bases {
    invariant taken == sharing_among(bases, at)
    invariant shares.sum() == fixed_among(bases, at) + by_length[..taken].sum()

    match basis {
      :fixed(share) => shares.push(share)
      :by_length(_) => {
        shares.push(by_length[taken])
        taken += 1
      }
    }
  }

  shares
}

// Hop `at`'s exact part of the objective, rounded down.
pub spec fn rounded_down(objective: Int, lengths: [Weight], at: Int) -> Int {
  objective * lengths[at] / lengths.sum()
}

// Whether hop `a` gets a leftover before hop `b` does.
pub spec fn goes_first(lengths: [Weight], a: Int, b: Int) -> Bool {
  lengths[a] > lengths[b] or (lengths[a] == lengths[b] and a < b)
}

// Divides the objective among hops by their lengths alone, and returns their shares in order.
pub fn apportion(objective: Total, lengths: [Weight]) -> List<Int> {
  require lengths.size >= 1
  claim result.size == lengths.size
  claim result.sum() == objective
  claim every at in 0..lengths.size { 0 <= result[at] - rounded_down(objective, lengths, at) <= 1 }
  claim every a in 0..lengths.size {
    every b in 0..lengths.size {
      if goes_first(lengths, a, b) and result[b] > rounded_down(objective, lengths, b) {
        result[a] > rounded_down(objective, lengths, a)
      }
    }
  }

  // No share is negative or more than the whole, and no hop is worse off for being longer.
  claim every share in result { 0 <= share <= objective }
  claim every a in 0..lengths.size {
    every b in 0..lengths.size {
      if lengths[a] > lengths[b] { result[a] >= result[b] }
    }
  }

  route_length: Int = lengths.sum()
  var shares = List<Int>(), allotted = 0
  for at, length in lengths {
    invariant shares.size == at and shares.sum() == allotted
    invariant every i in 0..at { shares[i] == rounded_down(objective, lengths, i) }
    invariant 0 <= objective * lengths[..at].sum() - allotted * route_length <= at * route_length

    share = objective * length / route_length
    shares.push(share)
    allotted += share
  }

  // Each share lost less than a millisecond, so no hop needs more than one leftover.
  order = longest_first(lengths)
  for rank in 0..objective - allotted {
    invariant shares.size == lengths.size and shares.sum() == allotted + rank
    invariant every k in 0..order.size {
      shares[order[k]] == rounded_down(objective, lengths, order[k]) + Int(k < rank)
    }

    shares[order[rank]] += 1
  }

  shares
}

// Returns the hops' positions, in the order that they get leftovers.
fn longest_first(lengths: [Weight]) -> List<Int> {
  claim result.size == lengths.size
  claim every at in result { 0 <= at < lengths.size }
  claim every at in 0..lengths.size { result.has(at) }
  claim every a in 0..result.size {
    every b in a + 1..result.size { goes_first(lengths, result[a], result[b]) }
  }

  List.filled_by(lengths.size, at => at).sorted_by(at => (-lengths[at], at))
}
