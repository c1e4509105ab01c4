fn millimeters(width: Int, height: Int) -> (Int, Int) { (width * 10, height * 10) }
fn half_inches(width: Int, height: Int) -> (Int, Int) { (width * 127, height * 127) }

// The A sizes are ISO 216's, and the others are 8.5 by 11, 8.5 by 14 and 11 by 17 inches.
test "each paper has its standard size" {
  paper = each(Paper.all)
  expect (paper.width, paper.height) == match paper {
    :a3 => millimeters(297, 420)
    :a4 => millimeters(210, 297)
    :a5 => millimeters(148, 210)
    :letter => half_inches(17, 22)
    :legal => half_inches(17, 28)
    :tabloid => half_inches(22, 34)
  }
}

expect Pitch.all.map(pitch => (pitch.columns_per_inch, pitch.rows_per_inch))
  == [(12, 6), (15, 8), (20, 10)]

// This is the table in README.md.
fn is_documented(printer: Printer, settings: Settings) -> Bool {
  Settings { paper, sides, staple, punch, orientation, pitch } = settings
  if sides is :booklet and orientation is :landscape { return false }
  match printer {
    :desk => paper is :a4 | :letter
      and sides is :one
      and staple is :no
      and punch is :no
      and pitch is :twelve | :fifteen
    :office => paper is :a4 | :a5 | :letter | :legal
      and punch is :no
      and not (sides is :booklet and (staple is :yes or paper is :a5))
    :press => paper is :a4 | :a3 | :letter | :tabloid and not (sides is :booklet and punch is :yes)
  }
}

test "each printer can do just what README.md says" {
  printer = each(Printer.all)
  for settings in all_settings {
    expect printer.supports(settings) == is_documented(printer, settings)
  }
}
