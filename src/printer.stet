// The simulated printers, and what each of them can do.

// The first case of each option is its default. A paper's size is in tenths of a millimeter.
pub table Paper | width: Int | height: Int {
  a4            | 2100       | 2970
  a5            | 1480       | 2100
  a3            | 2970       | 4200
  letter        | 2159       | 2794
  legal         | 2159       | 3556
  tabloid       | 2794       | 4318
}

pub type Sides = one | two | booklet
pub type Switch = no | yes
pub type Orientation = portrait | landscape

pub table Pitch | columns_per_inch: Int | rows_per_inch: Int {
  twelve        | 12                    | 6
  fifteen       | 15                    | 8
  twenty        | 20                    | 10
}

// A value for every option.
pub data Settings {
  paper: Paper,
  sides: Sides,
  staple: Switch,
  punch: Switch,
  orientation: Orientation,
  pitch: Pitch,
}

const all_settings: List<Settings> = list_settings()

fn list_settings() -> List<Settings> {
  var listed = List<Settings>()
  for paper in Paper.all {
    for sides in Sides.all {
      for staple in Switch.all {
        for punch in Switch.all {
          for orientation in Orientation.all {
            for pitch in Pitch.all {
              listed.push(Settings { paper, sides, staple, punch, orientation, pitch })
            }
          }
        }
      }
    }
  }

  listed
}

// Where `all_settings` has these settings, which shows the prover that none are missing.
spec fn position(settings: Settings) -> Int {
  Settings { paper, sides, staple, punch, orientation, pitch } = settings
  finishing = ((Int(paper) * 3 + Int(sides)) * 2 + Int(staple)) * 2 + Int(punch)
  (finishing * 2 + Int(orientation)) * 3 + Int(pitch)
}

// A value for one option, which a caller requires or prefers.
pub type Choice =
  | paper(Paper)
  | sides(Sides)
  | staple(Switch)
  | punch(Switch)
  | orientation(Orientation)
  | pitch(Pitch)

Choice is Shown {
  fn text(self) -> Text {
    match self {
      :paper(paper) => "paper={paper.name}"
      :sides(sides) => "sides={sides.name}"
      :staple(switch) => "staple={switch.name}"
      :punch(switch) => "punch={switch.name}"
      :orientation(orientation) => "orientation={orientation.name}"
      :pitch(pitch) => "pitch={pitch.columns_per_inch}"
    }
  }
}

pub fn Settings.meets(self, choice: Choice) -> Bool {
  // The claims about requirements and preferences all rest on this function.
  claim result
    == [
      Choice.paper(@paper),
      :sides(@sides),
      :staple(@staple),
      :punch(@punch),
      :orientation(@orientation),
      :pitch(@pitch),
    ].has(choice)

  match choice {
    :paper(paper) => @paper == paper
    :sides(sides) => @sides == sides
    :staple(switch) => @staple == switch
    :punch(switch) => @punch == switch
    :orientation(orientation) => @orientation == orientation
    :pitch(pitch) => @pitch == pitch
  }
}

pub type Printer = desk | office | press

table Printer.papers(self) -> List<Paper> {
  :desk   => [:a4, :letter]
  :office => [:a4, :a5, :letter, :legal]
  :press  => [:a4, :a3, :letter, :tabloid]
}

table can_finish(printer: Printer, sides: Sides, staple: Switch, punch: Switch) -> Bool {
  _       | :one         | :no | :no => true
  :office | :one or :two | _   | :no => true
  :office | :booklet     | :no | :no => true
  :press  | :one or :two | _   | _   => true
  :press  | :booklet     | _   | :no => true
  _       | _            | _   | _   => false
}

pub fn Printer.supports(self, settings: Settings) -> Bool {
  Settings { paper, sides, staple, punch, orientation, pitch } = settings
  cannot_fold = sides is :booklet and (paper is :a5 or orientation is :landscape)
  lacks_pitch = self is :desk and pitch is :twenty
  @papers().has(paper)
    and can_finish(self, sides, staple, punch)
    and not cannot_fold
    and not lacks_pitch
}

// Lists all the settings that the printer supports, with the defaults before the alternatives.
pub fn Printer.abilities(self) -> List<Settings> {
  claim every settings: Settings { result.has(settings) == @supports(settings) }

  prove every settings: Settings { all_settings.get(position(settings)) == settings }
  all_settings.filter(settings => @supports(settings))
}

// Whether the printer can meet the choice when nothing else is asked of it.
pub fn Printer.offers(self, choice: Choice) -> Bool {
  @abilities().any(settings => settings.meets(choice))
}
