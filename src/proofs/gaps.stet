// The sums behind the proof that the chosen gaps fit.
part of gaps

// The cost of those among the first `count` gaps that are below `rank`, or at it and before
// `index`.
spec fn cost_ahead(gaps: [Gap], count: Int, rank: Int, index: Int) -> Int {
  claim result >= 0
  claim if rank <= 0 and index <= 0 { result == 0 }

  if not 0 < count <= gaps.size { return 0 }
  gap = gaps[count - 1]
  is_ahead = gap.rank() < rank or (gap.rank() == rank and count - 1 < index)
  cost_ahead(gaps, count - 1, rank, index) + if is_ahead { gap.cost } else { 0 }
}

proof fn one_more_tie(gaps: [Gap], count: Int, rank: Int, index: Int) {
  require 0 <= count <= gaps.size, 0 <= index < gaps.size
  claim cost_ahead(gaps, count, rank, index + 1)
    == cost_ahead(gaps, count, rank, index)
      + if index < count and gaps[index].rank() == rank { gaps[index].cost } else { 0 }

  if count > 0 { one_more_tie(gaps, count - 1, rank, index) }
}
