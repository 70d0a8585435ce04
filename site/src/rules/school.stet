// Larkfield School, which is made up: its rooms, its classes and the things that they do.

pub const room_count = 9

// `leak` is the outdoor air, in liters a second, that gets in through gaps and doors with no fan.
// `window_flow` is what its windows add while they're wide open.
pub table Room | label: Str | cubic_meters: Int | leak: Int | window_flow: Int {
  english      | "English"  | 170               | 10        | 150
  math         | "Math"     | 170               | 10        | 150
  history      | "History"  | 170               | 10        | 150
  science      | "Science"  | 220               | 12        | 150
  library      | "Library"  | 260               | 14        | 150
  music        | "Music"    | 140               | 8         | 150
  art          | "Art"      | 240               | 13        | 150
  hall         | "Hall"     | 900               | 50        | 600
  corridor     | "Corridor" | 500               | 120       | 0
}

pub fn Room.has_windows(self) -> Bool { @window_flow > 0 }

// A class has one teacher, who goes everywhere with it. It waits out the rain in its `base`.
pub table Class | label: Str | mascot: Str | children: Int | base: Room {
  foxes         | "Foxes"    | "🦊"        | 30            | :english
  owls          | "Owls"     | "🦉"        | 28            | :math
  frogs         | "Frogs"    | "🐸"        | 26            | :history
  whales        | "Whales"   | "🐳"        | 30            | :science
  bees          | "Bees"     | "🐝"        | 27            | :music
  rabbits       | "Rabbits"  | "🐰"        | 29            | :art
}

pub const roll: Int = Class.all.sum(class => class.children)

pub type Place = inside(Room) | playground | away

pub fn Place.label(self) -> Text {
  match self {
    :inside(room) => room.label
    :playground => "Playground"
    :away => "Away"
  }
}

// Breath is measured in milliliters of carbon dioxide a minute.
pub const adult_breath = 320

pub table Activity | label: Str    | child_breath: Int {
  exam             | "Exam"        | 240
  lesson           | "Lesson"      | 270
  lunch            | "Lunch"       | 290
  singing          | "Singing"     | 340
  wet_play         | "Wet play"    | 380
  walking          | "Walking"     | 400
  play             | "Play"        | 600
  sport            | "Sport"       | 800
  trip             | "Museum trip" | 270
  home             | "Home"        | 270
}

// Where a class is, and what it's doing there.
pub data Slot { place: Place, activity: Activity }
