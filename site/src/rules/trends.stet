// Compares each wall with what its meters remember.
import ./condition { Condition }
import ./earlier { Earlier }
import ./geometry { Spot }
import ./survey { PlotId, Survey }
import ./walls { Stretch, Wall, WallId }

pub table Trend  | label: Str {
  not_seen_again | "Not seen again"
  worse          | "Worse"
  no_better      | "No better"
  better         | "Better"
}

pub data Comparison { trend: Trend, then: Earlier }

spec fn is_unseen_damage(block: Survey, owner: PlotId, spot: Spot) -> Bool {
  block.face_at(owner, spot) is not :seen(_)
    and block.memory_at(owner, spot) is some(memory)
    and memory.findings.grade is :damaged | :failing
}

spec fn has_lost_sight_of_damage(block: Survey, wall: Wall) -> Bool {
  any owner: PlotId {
    any spot: Spot {
      wall.has(owner, spot) and is_unseen_damage(block, owner, spot)
    }
  }
}

pub spec fn is_all_seen(block: Survey, wall: Wall) -> Bool {
  every owner: PlotId {
    every spot: Spot {
      not wall.has(owner, spot) or block.face_at(owner, spot) is :seen(_)
    }
  }
}

// The first heading that fits. This doesn't rely on the order of the table of conditions.
spec fn heading_for(block: Survey, wall: Wall, then: Condition) -> Trend? {
  if has_lost_sight_of_damage(block, wall) { return :not_seen_again }
  match (then, wall.condition()) {
    (:sound, :worn | :damaged | :failing) | (:worn, :damaged | :failing) | (:damaged, :failing) =>
      :worse
    (:damaged, :damaged) | (:failing, :failing) => :no_better
    (:failing, :damaged | :worn | :sound)
      | (:damaged, :worn | :sound)
      | (:worn, :sound) => if is_all_seen(block, wall) { :better } else { none }
    else => none
  }
}

// This is what the report has to say of the wall, or none if it has to leave the wall out.
pub spec fn is_said_of(block: Survey, wall: Wall, said: Comparison?) -> Bool {
  then = earlier.of_wall(block, wall)
  then.is_true_to(block, wall)
    and said?.trend == heading_for(block, wall, then.condition)
    and if said is some(comparison) { comparison.then == then }
}

pub fn has_unseen_damage(block: Survey, stretch: Stretch) -> Bool {
  claim result == any spot: Spot {
    stretch.span.has(spot) and is_unseen_damage(block, stretch.owner, spot)
  }

  built = block.plots[stretch.owner].house() else panic("only a house has walls")
  stretch.spots().any(spot => built.has_unseen_damage(spot))
}

fn compare(block: Survey, wall: Wall) -> Comparison? {
  proved require walls.is_true_to(block, wall)
  claim is_said_of(block, wall, result)

  then = earlier.of_wall(block, wall)
  Comparison { trend: try trend_of(block, wall, then.condition), then }
}

fn trend_of(block: Survey, wall: Wall, then: Condition) -> Trend? {
  proved require walls.is_true_to(block, wall)
  claim result == heading_for(block, wall, then)

  (faces, now) = (wall.stretches(), wall.condition())
  prove has_lost_sight_of_damage(block, wall)
    == (has_unseen_damage(block, wall.front)
      or (wall.back is some(back) and has_unseen_damage(block, back)))
  prove is_all_seen(block, wall) == faces.all(stretch => stretch.unseen_meters == 0)
  if faces.any(stretch => has_unseen_damage(block, stretch)) { return :not_seen_again }
  if then == :unknown or now == :unknown { return none }
  if not then.is_at_least(now) { return :worse }
  if then == now {
    return if now.is_at_least(:damaged) { :no_better } else { none }
  }

  if faces.all(stretch => stretch.unseen_meters == 0) { :better } else { none }
}

pub spec fn are_the_comparisons(
  block: Survey,
  all_walls: Map<WallId, Wall>,
  compared: Map<WallId, Comparison>,
) -> Bool {
  (every id, _ in compared { all_walls.has(id) })
    and every id, wall in all_walls { is_said_of(block, wall, compared.get(id)) }
}

// The walls that belong under "Since the last survey", each of them once.
pub fn compare_walls(block: Survey, all_walls: Map<WallId, Wall>) -> Map<WallId, Comparison> {
  proved require every _, wall in all_walls { walls.is_true_to(block, wall) }
  claim are_the_comparisons(block, all_walls, result)

  var compared = Map<WallId, Comparison>()
  for id, wall in all_walls {
    invariant every key, _ in compared { all_walls.has(key) and not _rest.has(key) }
    invariant every key, done in all_walls {
      _rest.has(key) or is_said_of(block, done, compared.get(key))
    }

    compared[id] = compare(block, wall) else continue
  }

  compared
}
