fn page(from: Str, size: Size) -> Page<Int> { Wanted { from, limit: 2 }.page_of(size, at => at) }

test "each item is on one page, and the last page has no cursor" {
  expect page("", 3) == Page { items: [0, 1], next: "2" }
  expect page("2", 3) == Page { items: [2], next: none }
  expect page("2", 4) == Page { items: [2, 3], next: none }
  expect page("", 0) == Page { items: [], next: none }
}

test "a cursor that no page gave gets the first page" {
  expect page(each("x", "-1", "3", "99999999999999999999"), 3) == page("", 3)
}
