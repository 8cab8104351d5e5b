fn ranges(ends: [(Page, Page)]) -> List<Range> {
  ends.map(((first, last)) => Range { first, last })
}

test "ranges that overlap or touch are joined, and the rest are sorted" {
  expect join([]).is_empty()
  expect join(ranges([(6, 9), (3, 5)])) == ranges([(3, 9)])
  expect join(ranges([(7, 9), (3, 5)])) == ranges([(3, 5), (7, 9)])
  expect join(ranges([(1, 20), (4, 4), (4, 4), (21, 21)])) == ranges([(1, 21)])
  expect join(ranges([(last_page, last_page), (1, last_page - 1)])) == ranges([(1, last_page)])
}

test "a range that ends before it begins isn't read" {
  expect json.try_decode<Range>(`{"first":5,"last":4}`) is none
  expect json.try_decode<Range>(`{"first":0,"last":4}`) is none
}
