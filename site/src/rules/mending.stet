// Marks a wall as done, once the mason has mended it.
import ./assessment { assess }
import ./face { is_mended }
import ./geometry { Spot }
import ./survey { PlotId, Survey }
import ./walls { Stretch, Wall }

// Returns false, and marks nothing, if the block no longer has the wall just as it's given here.
pub fn mark_done(edit block: Survey, wall: Wall) -> Bool {
  claim result == (walls.find_walls(old block).get(wall.id()) == wall)
  claim if result { is_marked(old block, wall, block) } else { identical(block, old block) }
  claim if result { walls.is_true_to(old block, wall) }

  // Marking never makes a meter count as seen.
  claim every owner: PlotId {
    every spot: Spot {
      (block.face_at(owner, spot) is :seen(_)) == ((old block).face_at(owner, spot) is :seen(_))
    }
  }

  if walls.find_walls(block).get(wall.id()) != wall { return false }
  block.change_house(wall.front.owner, built => built.mend(wall.front.span))
  if wall.back is some(back) {
    block.change_house(back.owner, built => built.mend(back.span))
  }

  true
}

// The wall's meters are mended, on both its sides, and all else in the survey is as it was.
spec fn is_marked(was: Survey, wall: Wall, now: Survey) -> Bool {
  survey.differ_only_in_faces(was, now) and every owner: PlotId {
    every spot: Spot {
      (before, after) = (was.face_at(owner, spot), now.face_at(owner, spot))
      if wall.has(owner, spot) { is_mended(before, after) } else { identical(after, before) }
    }
  }
}

// A wall that has just been marked isn't priced, and its repair is in no work party.
pub proof fn marked_wall_has_no_repair(was: Survey, wall: Wall, now: Survey) {
  require walls.is_true_to(was, wall), is_marked(was, wall, now), assess(now) returns _
  claim every repair in assess(now).repairs { repair.job != :wall(wall.id()) }
  claim every party in assess(now).parties {
    every repair in party.repairs { repair.job != :wall(wall.id()) }
  }

  found = assess(now)
  if found.walls.get(wall.id()) is some(later) {
    marked_wall_needs_no_repair(was, wall, now, later)
  }
}

proof fn marked_wall_needs_no_repair(was: Survey, wall: Wall, now: Survey, later: Wall) {
  require walls.is_true_to(was, wall), is_marked(was, wall, now)
  require walls.is_true_to(now, later), later.id() == wall.id()
  claim not later.condition().needs_repair()

  prove (later.front.owner, later.front.span) == (wall.front.owner, wall.front.span)
  prove (later.back?.owner, later.back?.span) == (wall.back?.owner, wall.back?.span)

  mended_face_needs_no_repair(now, later.front)
  if later.back is some(back) { mended_face_needs_no_repair(now, back) }
}

proof fn mended_face_needs_no_repair(block: Survey, stretch: Stretch) {
  require stretch.is_true_to(block)
  require every spot: Spot {
    if stretch.span.has(spot) {
      not block.face_at(stretch.owner, spot).condition().needs_repair()
    }
  }

  claim not stretch.face.condition().needs_repair()
}

// Every meter of every other wall keeps its findings, even one that's back to back with this one.
pub proof fn other_walls_stay(was: Survey, wall: Wall, now: Survey) {
  require walls.is_true_to(was, wall), is_marked(was, wall, now), assess(was) returns _
  claim every id, other in assess(was).walls {
    every owner: PlotId {
      every spot: Spot {
        if id != wall.id() and other.has(owner, spot) {
          identical(now.face_at(owner, spot), was.face_at(owner, spot))
        }
      }
    }
  }

  prove every id, other in assess(was).walls {
    every owner: PlotId {
      every spot: Spot {
        if other.has(owner, spot) and wall.has(owner, spot) { id == wall.id() }
      }
    }
  } by {
    walls.walls_agree(was, wall, other, owner, spot)
  }
}
