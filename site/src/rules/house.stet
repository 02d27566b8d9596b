// What's recorded about one house. Its walls are kept a meter at a time, so the record still holds
// when a neighbor is drawn later and cuts one wall into two, or is removed and leaves two as one.
import json { Json }
import ./condition { worse }
import ./face { Entry, Face, Memory, Obstacle, keeps_the_rest, remembers_the_same, says_the_same }
import ./geometry { Outline, Side, Span, Spot, is_same_meter }
import ./height { Height, assumed_height }
import ./years { Year }

part house/faces, house/entries, house/memories, house/resizing

pub table Slope | label: Str | low_side: Side? {
  north         | "North"    | :north
  east          | "East"     | :east
  south         | "South"    | :south
  west          | "West"     | :west
  hollow        | "Hollow"   | none
  unrecorded    | "Not seen" | none
}

// A broken spout still lets water out, but down the wall and not clear of it.
pub table Spout | label: Str {
  clear         | "Clear"
  broken        | "Broken"
  blocked       | "Blocked"
}

pub type House {
  // These two are read by `height`. An older save has just the first, which counts as entered.
  last_height: Height = 3.0,
  has_height: Bool = true,

  pub slope: Slope = :unrecorded,
  pub spouts: Map<Spot, Spout> = Map(),
  meters: Map<Spot, Face> = Map(),
  memories: Map<Spot, Memory> = Map(),
}
  claim every spot, record in @meters {
    if record is :seen(found) {
      every crack in found.cracks { crack.meter == spot.meter }
    }
  }
  claim every spot, memory in @memories {
    every crack in memory.findings.cracks { crack.meter == spot.meter }
  }

pub House is Json { last_height as "height" }

pub fn House.new() -> House {
  claim every spot: Spot {
    result.face_at(spot) == :unvisited and result.memory_at(spot) is none
  }

  claim result.height() is none

  House { has_height: false }
}

// It's none unless somebody has entered it.
pub fn House.height(self) -> Height? {
  if @has_height { @last_height } else { none }
}

pub fn House.set_height(edit self, height: Height?) {
  claim @height() == height

  @has_height = height is not none
  if height is some(entered) { @last_height = entered }
}

// This is only for drawings. It mustn't decide where water goes.
pub fn House.drawn_height(self) -> Height { @height() else assumed_height }

pub fn House.face_at(self, spot: Spot) -> Face { @meters.get(spot) else :unvisited }

pub fn House.memory_at(self, spot: Spot) -> Memory? { @memories.get(spot) }

// Clears the damage that was seen along one face.
pub fn House.mend(edit self, span: Span) {
  claim identical(self, House { ..old self, meters: @meters })
  claim every spot: Spot {
    was = (old self).face_at(spot)
    identical(@face_at(spot), if span.has(spot) { was.mended() } else { was })
  }

  for spot, edit record in @meters {
    if span.has(spot) { record = record.mended() }
  }
}

// Whether the two differ in nothing but this year's findings about their walls.
pub spec fn differ_only_in_faces(was: House, now: House) -> Bool {
  identical(now, House { ..was, meters: now.meters })
}
