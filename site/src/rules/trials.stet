// The season's plan: which lots are harvested, and how each one is meant to be handled.
import ./clock
import ./yard { Plot, SectionCount }

// Every lot weighs the same, so its depth depends only on how many sections it's spread over.
pub const lot_kilograms = 60

pub fn depth_mm(sections: SectionCount) -> Int { 60 / sections }

pub fn depth_text(sections: SectionCount) -> Text { "{F64(depth_mm(sections)) / 10.0} cm" }

// A pace of 1 is that of washed parchment, which dries fastest.
pub table Process | label: Str | fresh_moisture: F64 | pace: F64 {
  washed          | "Washed"   | 46.0                | 1.0
  honey           | "Honey"    | 52.0                | 0.9
  natural         | "Natural"  | 60.0                | 0.78
}

pub data Protocol {
  variety: Text = "74110",
  process: Process = :washed,
  sections: SectionCount = 2,
  is_netted: Bool = false,
  turn_every: Int = 2 * clock.hour,
}

// The one thing that's meant to differ between a trial's two lots.
pub type Factor = depth | shade | turning | variety | process

pub table Trial  | title: Str           | factor: Factor | arrives: Int {
  cherry_turning | "Turning of cherry"  | :turning       | clock.at(1, 8)
  washed_depth   | "Depth of parchment" | :depth         | clock.at(1, 10)
  washed_shade   | "Shade on parchment" | :shade         | clock.at(2, 9)
  variety        | "Two varieties"      | :variety       | clock.at(2, 14)
  process        | "Washed or honey"    | :process       | clock.at(3, 15, minutes: 45)
  honey_shade    | "Shade on honey"     | :shade         | clock.at(4, 10)
  honey_depth    | "Depth of honey"     | :depth         | clock.at(7, 9)
}

pub type Arm = control | treatment

// A lot's identity. Each trial has two lots, and no two lots have the same tag.
pub data Tag { trial: Trial, arm: Arm }

pub fn Trial.tags(self) -> List<Tag> { Arm.all.map(arm => Tag { trial: self, arm }) }

pub const lot_count = 2 * Trial.all.size

// The lot's place in any list of all the lots.
pub fn Tag.index(self) -> Int { 2 * Int(@trial) + Int(@arm) }

pub fn Tag.from_index(index: Int) -> Tag {
  require 0 <= index < lot_count
  claim result.index() == index

  Tag { trial: Trial.all[index / 2], arm: Arm.all[index % 2] }
}

pub fn Tag.label(self) -> Text { "L{(@index() + 1).zero_pad(2)}" }

pub fn Tag.partner(self) -> Tag {
  Tag { trial: @trial, arm: if @arm == :control { :treatment } else { :control } }
}

pub proof fn indexes_differ(one: Tag, other: Tag) {
  claim (one.index() == other.index()) == (one == other)
}

table protocol_of(trial: Trial, arm: Arm) -> Protocol {
  :cherry_turning | :control   => Protocol { process: :natural, turn_every: 90 }
  :cherry_turning | :treatment => Protocol { process: :natural, turn_every: 4 * clock.hour }
  :washed_depth   | :control   => Protocol { sections: 3 }
  :washed_depth   | :treatment => Protocol { sections: 1 }
  :washed_shade   | :treatment => Protocol { is_netted: true }
  :variety        | :treatment => Protocol { variety: "74158" }
  :process        | :treatment => Protocol { process: :honey }
  :honey_shade    | :control   => Protocol { process: :honey }
  :honey_shade    | :treatment => Protocol { process: :honey, is_netted: true }
  :honey_depth    | :control   => Protocol { process: :honey, sections: 3 }
  :honey_depth    | :treatment => Protocol { process: :honey }
  _               | _          => Protocol {}
}

pub fn Tag.protocol(self) -> Protocol { protocol_of(@trial, @arm) }

// What sets this lot apart from its partner, in a few words. Once it has been spread on a plot,
// that's what it really gets, whatever its protocol asked for.
pub fn Tag.treatment(self, plot: Plot?) -> Text {
  protocol = @protocol()
  match @trial.factor {
    :depth => "{depth_text(plot?.size else protocol.sections)} deep"
    :shade => if plot?.bed.has_net else protocol.is_netted { "Under the net" } else { "Open sun" }
    :turning => "Turned every {clock.span_text(protocol.turn_every)}"
    :variety => "Variety {protocol.variety}"
    :process => protocol.process.label
  }
}

test "a trial's two lots differ in its factor, and in nothing else" {
  for trial in Trial.all {
    (one, other) = (protocol_of(trial, :control), protocol_of(trial, :treatment))
    expect (one.sections != other.sections) == (trial.factor == :depth)
    expect (one.is_netted != other.is_netted) == (trial.factor == :shade)
    expect (one.turn_every != other.turn_every) == (trial.factor == :turning)
    expect (one.variety != other.variety) == (trial.factor == :variety)
    expect (one.process != other.process) == (trial.factor == :process)
  }
}

expect Trial.washed_depth.tags().map(tag => "{tag.label()} {tag.treatment(none)}")
  == ["L03 2 cm deep", "L04 6 cm deep"]
