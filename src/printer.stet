// The simulated printers, and what each of them can do.

pub type Paper = a5 | a4 | a3 | letter | legal | tabloid
pub type Sides = one | two | booklet
pub type Switch = no | yes

// A value for every option.
pub data Settings { paper: Paper, sides: Sides, staple: Switch, punch: Switch }

pub type Printer = desk | office | press

// The papers that are loaded, starting with the default.
table Printer.papers(self) -> List<Paper> {
  :desk   => [:a4, :letter]
  :office => [:a4, :a5, :letter, :legal]
  :press  => [:a4, :a3, :letter, :tabloid]
}

table can_finish(printer: Printer, sides: Sides, staple: Switch, punch: Switch) -> Bool {
  _       | :one         | :no | :no => true
  :office | :one or :two | _   | :no => true
  :office | :booklet     | :no | :no => true
  :press  | :one or :two | _   | _   => true
  :press  | :booklet     | _   | :no => true
  _       | _            | _   | _   => false
}

pub fn Printer.supports(self, settings: Settings) -> Bool {
  Settings { paper, sides, staple, punch } = settings
  is_too_small_to_fold = paper is :a5 and sides is :booklet
  @papers().has(paper) and can_finish(self, sides, staple, punch) and not is_too_small_to_fold
}

// Lists all the settings that the printer supports, with the defaults before the alternatives.
pub fn Printer.abilities(self) -> List<Settings> {
  var found = List<Settings>()
  for paper in @papers() {
    for sides in Sides.all {
      for staple in Switch.all {
        for punch in Switch.all {
          settings = Settings { paper, sides, staple, punch }
          if @supports(settings) { found.push(settings) }
        }
      }
    }
  }

  found
}
