test "a heading has to leave a row for the document" {
  size = PageSize { columns: 20, rows: 3 }
  expect room_under(none, size, 9) == size
  expect room_under(Heading("Sales Q4"), size, 9) == PageSize { columns: 20, rows: 1 }
  expect room_under(Heading("Sales Q4"), size, 10) fails Refusal { code: :too_large, .. }
}

test "the room is known in advance unless a longer page number would cost a row" {
  size = PageSize { columns: 21, rows: 5 }
  expect known_in_advance(none, size) == size
  expect known_in_advance(Heading("Q"), size) == PageSize { columns: 21, rows: 3 }
  expect known_in_advance(Heading(each("Q4", "Sales Q41")), size) is none
  expect known_in_advance(Heading("Sales Q412"), size) == PageSize { columns: 21, rows: 2 }
}
