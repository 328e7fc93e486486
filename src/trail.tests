fn ends(pairs: [(Mile, Mile)]) -> List<Mile> { walk(pairs.map(((from, to)) => March { from, to })) }

test "parties that come face to face camp between their starts" {
  expect ends([(10, 22), (20, 5)]) == [15, 15]
}

test "a party stops at another's camp" {
  expect ends([(10, 22), (14, 14)]) == [14, 14]
  expect ends([(10, 25), (11, 20)]) == [20, 20]
}

test "parties from one camp, or one behind the other, don't hold each other up" {
  expect ends([(10, 22), (10, 25), (10, 10), (10, 0)]) == [22, 25, 10, 0]
  expect ends([(10, 22), (11, 23)]) == [22, 23]
}

type Near = Int where 0 <= it <= 9

test "nobody passes anybody, or goes anywhere they didn't mean to" (pairs: List<(Near, Near)>) {
  marches = pairs.first_items(6).map(((from, to)) => March { from, to })
  camps = walk(marches)
  for at, march in marches {
    expect min(march.from, march.to) <= camps[at] <= max(march.from, march.to)
    for other, ahead in marches {
      if march.from < ahead.from { expect camps[at] <= camps[other] }
    }
  }
}
