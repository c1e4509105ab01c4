fn selected(text: Str, page_count: Size) -> List<PageNumber> {
  select(parse(text) else panic("bad ranges"), page_count)
}

test "selects single pages, spans and the rest of the document" {
  expect selected("2", 9) == [2]
  expect selected("1-3,5,8-", 9) == [1, 2, 3, 5, 8, 9]
}

test "ranges may overlap, and come in any order" {
  expect selected("5,1-3,2,5-5", 9) == [1, 2, 3, 5]
  expect selected("1-4,2-3", 9) == [1, 2, 3, 4]
}

test "pages past the end are left out" {
  expect selected("2-9223372036854775807", 3) == [2, 3]
  expect selected("4-", 3) == []
  expect selected("1-", 0) == []
}

test "refuses what isn't a range" {
  expect parse(each("", "0", "3-2", "-3", "1,", "1-2-3", "+1", "x", "9223372036854775808")) is none
}
