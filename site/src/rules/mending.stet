// Marks a wall as done, once the mason has mended it.
import ./face { is_mended }
import ./geometry { Spot }
import ./survey { PlotId, Survey }
import ./walls { Wall }

// Returns false, and marks nothing, if the block no longer has the wall just as it's given here.
pub fn mark_done(edit block: Survey, wall: Wall) -> Bool {
  claim result == (walls.find_walls(old block).get(wall.id()) == wall)
  claim if result { is_marked(old block, wall, block) } else { identical(block, old block) }

  if walls.find_walls(block).get(wall.id()) != wall { return false }
  block.change_house(wall.front.owner, built => built.mend(wall.front.span))
  if wall.back is some(back) {
    block.change_house(back.owner, built => built.mend(back.span))
  }

  true
}

// The wall's meters are mended, on both its sides, and all else in the survey is as it was.
spec fn is_marked(was: Survey, wall: Wall, now: Survey) -> Bool {
  survey.differ_only_in_faces(was, now) and every owner: PlotId {
    every spot: Spot {
      (before, after) = (was.face_at(owner, spot), now.face_at(owner, spot))
      if wall.has(owner, spot) { is_mended(before, after) } else { identical(after, before) }
    }
  }
}
