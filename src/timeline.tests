// Its slots begin at 1000, 1060, 1120 and so on.
const by_the_minute = Timeline { origin: 1000, slot_minutes: 1 }

fn touched(spans: [(Time, Time)]) -> List<Int> {
  periods = spans.map(((start, end)) => Period { start, end })
  [0, 1, 2, 3].filter(slot => by_the_minute.touches(slot, periods))
}

test "a period that ends on a boundary leaves the next slot alone" {
  expect touched([(1060, 1180)]) == [1, 2]
}

test "one second is enough to touch a slot" { expect touched([(1059, 1121)]) == [0, 1, 2] }

test "periods may be unsorted, overlapping, empty or already over" {
  expect touched([(1180, 9000), (0, 1010), (1190, 1200), (1070, 1070), (0, 5)]) == [0, 3]
}

test "a slot that's only begun is counted" {
  expect [0, 1000, 1001, 1060, 1061].map(time => by_the_minute.slots_before(time))
    == [0, 0, 1, 1, 2]
}
