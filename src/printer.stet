// The simulated printers, and what each of them can do.

// The first case of each option is its default. A paper's size is in tenths of a millimeter.
pub table Paper | width: Int | height: Int {
  a4            | 2100       | 2970
  a5            | 1480       | 2100
  a3            | 2970       | 4200
  letter        | 2159       | 2794
  legal         | 2159       | 3556
  tabloid       | 2794       | 4318
}

pub type Sides = one | two | booklet
pub type Switch = no | yes
pub type Orientation = portrait | landscape

pub table Pitch | columns_per_inch: Int | rows_per_inch: Int {
  twelve        | 12                    | 6
  fifteen       | 15                    | 8
  twenty        | 20                    | 10
}

// A value for every option.
pub data Settings {
  paper: Paper,
  sides: Sides,
  staple: Switch,
  punch: Switch,
  orientation: Orientation,
  pitch: Pitch,
}

const all_settings: List<Settings> = list_settings()

fn list_settings() -> List<Settings> {
  var listed = List<Settings>()
  for paper in Paper.all {
    for sides in Sides.all {
      for staple in Switch.all {
        for punch in Switch.all {
          for orientation in Orientation.all {
            for pitch in Pitch.all {
              listed.push(Settings { paper, sides, staple, punch, orientation, pitch })
            }
          }
        }
      }
    }
  }

  listed
}

// Where `all_settings` has these settings, which shows the prover that none are missing.
spec fn position(settings: Settings) -> Int {
  Settings { paper, sides, staple, punch, orientation, pitch } = settings
  finishing = ((Int(paper) * 3 + Int(sides)) * 2 + Int(staple)) * 2 + Int(punch)
  (finishing * 2 + Int(orientation)) * 3 + Int(pitch)
}

// A value for one option, which a caller requires or prefers.
pub type Choice =
  | paper(Paper)
  | sides(Sides)
  | staple(Switch)
  | punch(Switch)
  | orientation(Orientation)
  | pitch(Pitch)

Choice is Shown {
  fn text(self) -> Text {
    match self {
      :paper(paper) => "paper={paper.name}"
      :sides(sides) => "sides={sides.name}"
      :staple(switch) => "staple={switch.name}"
      :punch(switch) => "punch={switch.name}"
      :orientation(orientation) => "orientation={orientation.name}"
      :pitch(pitch) => "pitch={pitch.columns_per_inch}"
    }
  }
}

pub fn Settings.meets(self, choice: Choice) -> Bool {
  // The claims about requirements and preferences all rest on this function.
  claim result
    == [
      Choice.paper(@paper),
      :sides(@sides),
      :staple(@staple),
      :punch(@punch),
      :orientation(@orientation),
      :pitch(@pitch),
    ].has(choice)

  match choice {
    :paper(paper) => @paper == paper
    :sides(sides) => @sides == sides
    :staple(switch) => @staple == switch
    :punch(switch) => @punch == switch
    :orientation(orientation) => @orientation == orientation
    :pitch(pitch) => @pitch == pitch
  }
}

// What one printer can do. It takes any mix of these values, except in a booklet. FIT relies on a4
// going with every other value.
data Features {
  papers: List<Paper>,
  sides: List<Sides>,
  staple: List<Switch>,
  punch: List<Switch>,
  orientations: List<Orientation>,
  pitches: List<Pitch>,
  not_in_booklets: List<Choice>,
}

const desk_features = Features {
  papers: [:a4, :letter],
  sides: [:one],
  staple: [:no],
  punch: [:no],
  orientations: [:portrait, :landscape],
  pitches: [:twelve, :fifteen],
  not_in_booklets: [],
}

const office_features = Features {
  papers: [:a4, :a5, :letter, :legal],
  sides: [:one, :two, :booklet],
  staple: [:no, :yes],
  punch: [:no],
  orientations: [:portrait, :landscape],
  pitches: [:twelve, :fifteen, :twenty],
  not_in_booklets: [:orientation(:landscape), :staple(:yes), :paper(:a5)],
}

const press_features = Features {
  papers: [:a4, :a3, :letter, :tabloid],
  sides: [:one, :two, :booklet],
  staple: [:no, :yes],
  punch: [:no, :yes],
  orientations: [:portrait, :landscape],
  pitches: [:twelve, :fifteen, :twenty],
  not_in_booklets: [:orientation(:landscape), :punch(:yes)],
}

pub type Printer = desk | office | press

pub fn Printer.supports(self, settings: Settings) -> Bool {
  match self {
    :desk => desk_features.allow(settings)
    :office => office_features.allow(settings)
    :press => press_features.allow(settings)
  }
}

fn Features.allow(self, settings: Settings) -> Bool {
  @papers.has(settings.paper)
    and @sides.has(settings.sides)
    and @staple.has(settings.staple)
    and @punch.has(settings.punch)
    and @orientations.has(settings.orientation)
    and @pitches.has(settings.pitch)
    and not (settings.sides is :booklet and @not_in_booklets.any(choice => settings.meets(choice)))
}

// Lists all the settings that the printer supports, with the defaults before the alternatives.
pub fn Printer.abilities(self) -> List<Settings> {
  claim every settings: Settings { result.has(settings) == @supports(settings) }

  prove every settings: Settings { all_settings.get(position(settings)) == settings }
  all_settings.filter(settings => @supports(settings))
}

// Whether the printer can meet the choice when nothing else is asked of it.
pub fn Printer.offers(self, choice: Choice) -> Bool {
  @abilities().any(settings => settings.meets(choice))
}
