// The sums behind the proof that the chosen gaps fit.
part of gaps

// The cost of those among the first `count` gaps that are below `rank`, or at it and before
// `index`.
spec fn cost_ahead(bids: [Bid], count: Int, rank: Int, index: Int) -> Int {
  claim result >= 0
  claim if rank <= 0 and index <= 0 { result == 0 }

  if not 0 < count <= bids.size { return 0 }
  bid = bids[count - 1]
  is_ahead = bid.rank() < rank or (bid.rank() == rank and count - 1 < index)
  cost_ahead(bids, count - 1, rank, index) + if is_ahead { bid.units } else { 0 }
}

proof fn one_more_tie(bids: [Bid], count: Int, rank: Int, index: Int) {
  require 0 <= count <= bids.size, 0 <= index < bids.size
  claim cost_ahead(bids, count, rank, index + 1)
    == cost_ahead(bids, count, rank, index)
      + if index < count and bids[index].rank() == rank { bids[index].units } else { 0 }

  if count > 0 { one_more_tie(bids, count - 1, rank, index) }
}
