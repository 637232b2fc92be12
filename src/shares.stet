// Shares a route's outage objective among its hops.

pub type Weight = Int where 1 <= it <= 1_000_000      // a hop's length in meters
pub type Total = Int where 0 <= it <= 31_536_000_000  // an objective in milliseconds

// Hop `at`'s exact part of the objective, rounded down.
pub spec fn rounded_down(objective: Int, lengths: [Weight], at: Int) -> Int {
  objective * lengths[at] / lengths.sum()
}

// Whether hop `a` gets a leftover before hop `b` does.
pub spec fn goes_first(lengths: [Weight], a: Int, b: Int) -> Bool {
  lengths[a] > lengths[b] or (lengths[a] == lengths[b] and a < b)
}

// Returns each hop's share of the objective, in the order of `lengths`.
pub fn apportion(objective: Total, lengths: [Weight]) -> List<Int> {
  require lengths.size >= 1
  claim result.size == lengths.size
  claim result.sum() == objective
  claim every at in 0..lengths.size { 0 <= result[at] - rounded_down(objective, lengths, at) <= 1 }
  claim every a in 0..lengths.size {
    every b in 0..lengths.size {
      if goes_first(lengths, a, b) and result[b] > rounded_down(objective, lengths, b) {
        result[a] > rounded_down(objective, lengths, a)
      }
    }
  }

  // No share is negative or more than the whole, and no hop is worse off for being longer.
  claim every share in result { 0 <= share <= objective }
  claim every a in 0..lengths.size {
    every b in 0..lengths.size {
      if lengths[a] > lengths[b] { result[a] >= result[b] }
    }
  }

  route_length: Int = lengths.sum()
  var shares = List<Int>(), allotted = 0
  for at, length in lengths {
    invariant shares.size == at and shares.sum() == allotted
    invariant every i in 0..at { shares[i] == rounded_down(objective, lengths, i) }
    invariant 0 <= objective * lengths[..at].sum() - allotted * route_length <= at * route_length

    share = objective * length / route_length
    shares.push(share)
    allotted += share
  }

  // Each share lost less than a millisecond, so no hop needs more than one leftover.
  order = longest_first(lengths)
  for rank in 0..objective - allotted {
    invariant shares.size == lengths.size and shares.sum() == allotted + rank
    invariant every k in 0..order.size {
      shares[order[k]] == rounded_down(objective, lengths, order[k]) + Int(k < rank)
    }

    shares[order[rank]] += 1
  }

  shares
}

// Returns the hops' positions, in the order that they get leftovers.
fn longest_first(lengths: [Weight]) -> List<Int> {
  claim result.size == lengths.size
  claim every at in result { 0 <= at < lengths.size }
  claim every at in 0..lengths.size { result.has(at) }
  claim every a in 0..result.size {
    every b in a + 1..result.size { goes_first(lengths, result[a], result[b]) }
  }

  List.filled_by(lengths.size, at => at).sorted_by(at => (-lengths[at], at))
}
