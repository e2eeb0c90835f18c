fn need(recipient_id: Int, sheet_ids: [Int]) -> Need { Need { recipient_id, sheet_ids } }

fn package(recipient_ids: [Int], sheet_ids: [Int]) -> Package {
  Package { recipient_ids, sheet_ids }
}

expect pack([], 2, 2).is_empty()

test "a group's later run of people comes after another group with a lower id" {
  needs = [need(1, [7, 8, 9]), need(2, [7, 8, 9]), need(3, [7, 8]), need(4, [7, 8, 9])]
  expect pack(needs, 2, 2) == [
    package([1, 2], [7, 8]),
    package([1, 2], [9]),
    package([3], [7, 8]),
    package([4], [7, 8]),
    package([4], [9]),
  ]
}

type SmallLimit = Int where 1 <= it <= 3

// Each person has a row, which says whether they lack each of three sheets.
test "each need goes out once, in a package shared by a run of people with the same needs" (
  lacks: List<[Bool; 3]>,
  max_people: SmallLimit,
  max_sheets: SmallLimit,
) {
  ids = List.filled_by(lacks.size, id => id)
  needs = ids.map(id => need(id, [0, 1, 2].filter(sheet => lacks[id][sheet])))
  packages = pack(needs, max_people, max_sheets)
  expect packages.map(one => (one.recipient_ids[0], one.sheet_ids[0])).is_sorted()

  for id in ids {
    own = packages.filter(one => one.recipient_ids.has(id))
    expect own.flat_map(one => copy one.sheet_ids) == needs[id].sheet_ids

    alike = ids.filter(other => lacks[other] == lacks[id])
    start = alike.count(other => other < id) / max_people * max_people
    for at, one in own {
      expect one.recipient_ids == alike[start..].first_items(max_people)
      expect one.sheet_ids.size == min(max_sheets, needs[id].sheet_ids.size - at * max_sheets)
    }
  }
}
