fn chosen_indexes(gaps: [Bid], room: Size, guess: Int = 0) -> List<Int> {
  var chooser = Chooser { guess }
  choice = chooser.choose(gaps, room)
  List.filled_by(gaps.size, index => index).filter(index => choice.has(index, gaps[index]))
}

fn whole(length: Size, weight: Weight = 1, is_new: Bool = false) -> Bid {
  Gap { length, cost: length, is_new }.bid(weight, :smallest_first)
}

expect chosen_indexes([], 0) == []
expect chosen_indexes([whole(50), whole(20), whole(30)], 49) == [1]
expect chosen_indexes([whole(50), whole(20), whole(30)], 50) == [1, 2]
expect chosen_indexes([whole(50), whole(20), whole(30)], 100) == [0, 1, 2]
expect chosen_indexes([whole(9, is_new: true), whole(9), whole(9)], 9) == [1]

// A long gap in a light show beats a short one in a heavy show.
expect chosen_indexes([whole(4, weight: 5), whole(10)], 29) == [1]
expect chosen_indexes([whole(4, weight: 5), whole(10)], 30) == [0, 1]

test "the longest gaps that there can be don't overflow" {
  gaps = List.filled(200, whole(1 << 56, is_new: true))
  expect chosen_indexes(gaps, 1 << 56, each(0, last_rank)) == [0]
}

type Small = Int where 0 <= it <= 12

test "it chooses what a sort would, whatever its guess" (
  drawn: List<(Small, Small, Small, Bool)>,
  ranking: Ranking,
  room: u8,
  guess: u8,
) {
  gaps = drawn.map(
    ((length, cost, extra, is_new)) => Gap { length, cost, is_new }.bid(1 + extra, ranking)
  )
  order = List.filled_by(gaps.size, i => i).sorted_by(i => {
    (length, _, extra, is_new) = drawn[i]
    (if ranking == :shortest_first { length } else { length * (1 + extra) }, is_new)
  })

  var expected = List<Int>(), used = 0
  for index in order {
    (_, cost, extra, _) = drawn[index]
    used += cost * (1 + extra)
    if used <= room { expected.push(index) }
  }

  expect chosen_indexes(gaps, room, guess) == expected.sorted()
}
