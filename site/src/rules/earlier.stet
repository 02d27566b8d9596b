// What a face or a wall was like in earlier years, from what its meters remember.
import ./condition { Condition }
import ./face { Material, Memory, Thickness }
import ./geometry { Spot }
import ./survey { PlotId, Survey }
import ./walls { Stretch, Wall }
import ./years { Year }

// `year` is the latest in which a meter had that grade. An unknown condition has none.
pub data Earlier { condition: Condition, year: Year? }

// A meter that remembers nothing counts as unseen.
fn of_meter(block: Survey, owner: PlotId, spot: Spot) -> Earlier {
  memory = block.memory_at(owner, spot) else return Earlier { condition: :unknown, year: none }
  Earlier { condition: memory.findings.grade, year: memory.year }
}

// Whether this is worse than the other, or is as bad and no older.
fn Earlier.outweighs(self, other: Earlier) -> Bool {
  if @condition != other.condition { return @condition.is_at_least(other.condition) }
  (@year else 0) >= (other.year else 0)
}

fn heavier(a: Earlier, b: Earlier) -> Earlier {
  if a.outweighs(b) { a } else { b }
}

// It's no better than this meter remembers, and no older than a memory of the same grade.
spec fn Earlier.covers(self, remembered: Memory?) -> Bool {
  memory = remembered else return @condition != :sound
  @condition.is_at_least(memory.findings.grade)
    and (@condition != memory.findings.grade or (@year is some(year) and year >= memory.year))
}

spec fn Earlier.comes_from(self, remembered: Memory?) -> Bool {
  memory = remembered else return @condition == :unknown and @year is none
  @condition == memory.findings.grade and @year == memory.year
}

pub fn of_face(block: Survey, stretch: Stretch) -> Earlier {
  claim every spot: Spot {
    if stretch.span.has(spot) { result.covers(block.memory_at(stretch.owner, spot)) }
  }

  claim any spot: Spot {
    stretch.span.has(spot) and result.comes_from(block.memory_at(stretch.owner, spot))
  }

  span = stretch.span
  var whole = of_meter(block, stretch.owner, span.spot(span.from))
  for meter in span.from + 1..span.to {
    whole = heavier(whole, of_meter(block, stretch.owner, span.spot(meter)))
  }

  whole
}

// This is the worst that any of the wall's meters remembers, with the latest year of that.
pub spec fn Earlier.is_true_to(self, block: Survey, wall: Wall) -> Bool {
  (every owner: PlotId {
    every spot: Spot {
      if wall.has(owner, spot) { @covers(block.memory_at(owner, spot)) }
    }
  })
    and any owner: PlotId {
      any spot: Spot {
        wall.has(owner, spot) and @comes_from(block.memory_at(owner, spot))
      }
    }
}

pub fn of_wall(block: Survey, wall: Wall) -> Earlier {
  claim result.is_true_to(block, wall)

  front = of_face(block, wall.front)
  heavier(front, of_face(block, wall.back else return front))
}

// Those that the face's meters have, from its north or west end.
pub fn memories(block: Survey, stretch: Stretch) -> List<Memory> {
  stretch.spots().filter_map(spot => block.memory_at(stretch.owner, spot))
}

// The first that's remembered, from the face's north or west end.
pub fn material(block: Survey, stretch: Stretch) -> Material? {
  memories(block, stretch).filter_map(memory => memory.findings.material).first()
}

// This is the first too, and may be from another meter than the material.
pub fn thickness(block: Survey, stretch: Stretch) -> Thickness? {
  memories(block, stretch).filter_map(memory => memory.findings.thickness).first()
}
