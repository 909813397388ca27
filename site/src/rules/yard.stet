// The drying yard: its beds, their sections, and the paths between them. Lengths are in meters,
// with x running east and y running south.

pub const width = 110
pub const height = 58

pub const sections_per_bed = 4
pub const section_length = 6
pub const bed_length = sections_per_bed * section_length

// A path runs along the south side of each row of beds, and two lanes join those paths.
pub const path_offset = 6
pub const west_lane = 39
pub const east_lane = 71

pub data Point { x: Int, y: Int }

pub const store_door = Point { x: 24, y: 52 }

pub table Bed | label: Str | west: Int | y: Int | has_net: Bool {
  a           | "A"        | 11        | 10     | false
  b           | "B"        | 43        | 10     | false
  c           | "C"        | 75        | 10     | false
  d           | "D"        | 11        | 28     | false
  e           | "E"        | 43        | 28     | false
  f           | "F"        | 75        | 28     | false
  g           | "G"        | 43        | 46     | true
  h           | "H"        | 75        | 46     | true
}

// Where a worker stands to pull a bed's sheet on or off.
pub fn Bed.stand(self) -> Point { Point { x: @west + bed_length / 2, y: @y + path_offset } }

pub type Section = Int where 0 <= it < sections_per_bed
pub type SectionCount = Int where 1 <= it <= sections_per_bed

// Neighboring sections of one bed, over which a lot is spread.
pub data Plot { bed: Bed, first: Section, size: SectionCount }
  where first + size <= sections_per_bed

pub fn Plot.has(self, bed: Bed, section: Int) -> Bool {
  @bed == bed and @first <= section < @first + @size
}

pub fn Plot.overlaps(self, other: Plot) -> Bool {
  claim result
    == any section in 0..sections_per_bed { @has(@bed, section) and other.has(@bed, section) }

  @bed == other.bed and @first < other.first + other.size and other.first < @first + @size
}

pub fn Plot.west(self) -> Int { @bed.west + @first * section_length }

pub fn Plot.stand(self) -> Point {
  Point { x: @west() + @size * section_length / 2, y: @bed.y + path_offset }
}

// Sections are numbered from 1 for people, as in "B2–3".
pub fn Plot.label(self) -> Text {
  start = "{@bed.label}{@first + 1}"
  if @size == 1 { start } else { "{start}–{@first + @size}" }
}

pub fn plots_of_size(size: SectionCount) -> List<Plot> {
  var plots = List<Plot>()
  for bed in Bed.all {
    for first in 0..=sections_per_bed - size { plots.push(Plot { bed, first, size }) }
  }

  plots
}

// The lane by which the walk between two paths is shortest.
fn best_lane(from: Point, to: Point) -> Int {
  if from.x == west_lane or from.x == east_lane { return from.x }
  if sideways(from, west_lane, to) <= sideways(from, east_lane, to) { west_lane } else { east_lane }
}

fn sideways(from: Point, lane: Int, to: Point) -> Int {
  (from.x - lane).abs() + (lane - to.x).abs()
}

// Nobody walks through a bed, so this is measured along the paths.
pub fn walking_distance(from: Point, to: Point) -> Int {
  if from.y == to.y { return (from.x - to.x).abs() }
  sideways(from, best_lane(from, to), to) + (from.y - to.y).abs()
}

// Where someone is after walking at most this far toward a place.
pub fn walk(from: Point, to: Point, meters: Int) -> Point {
  var here = from
  for _ in 0..meters {
    goal_x = if here.y == to.y { to.x } else { best_lane(here, to) }
    if here.x != goal_x {
      here.x += (goal_x - here.x).clamp(-1, 1)
    } else {
      here.y += (to.y - here.y).clamp(-1, 1)
    }
  }

  here
}
