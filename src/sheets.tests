fn label(slot: Slot) -> Text {
  if slot is :page(page) { "{page}" } else { "-" }
}

// Shows each sheet as front/back.
fn arranged(pages: [PageNumber], sides: Sides) -> List<Text> {
  arrange(pages, sides).map(sheet => match sheet {
    :one_sided(front) => label(front)
    :two_sided(front, back) => "{label(front)}/{label(back)}"
    :folded(front, back) =>
      "{label(front.left)} {label(front.right)}/{label(back.left)} {label(back.right)}"
  })
}

test "flat sheets take the pages in order" {
  expect arranged([2, 3, 7], :one) == ["2", "3", "7"]
  expect arranged([2, 3, 7], :two) == ["2/3", "7/-"]
}

test "a booklet's sheets nest inside each other" {
  expect arranged([1, 2, 3, 4], :booklet) == ["4 1/2 3"]
  expect arranged([1, 2, 3, 4, 5, 6, 7, 8], :booklet) == ["8 1/2 7", "6 3/4 5"]
}

test "a booklet's blanks come after its last page" {
  expect arranged([9], :booklet) == ["- 9/- -"]
  expect arranged([1, 2, 4, 6, 9], :booklet) == ["- 1/2 -", "- 4/6 9"]
}
