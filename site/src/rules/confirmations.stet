// A confirmation says that somebody looked again at a queried wall, and stands by both its faces.
//
// It's set aside for as long as either face reads differently, or the wall raises a query that it
// doesn't cover (`is_confirmed`). It lapses for good at a new year, or when a move changes what's
// opposite what (`carried`).
//
// A survey keeps each pair's confirmation in three maps, since that's how it's saved:
// - `confirmed` has the wall's two faces, as they were when it was confirmed.
// - `confirmed_in_part` has the mismatches that only the records of single meters showed then.
// - `confirmed_cracks` has the gaping cracks that were queried then. An older save lacks these.
// The last two mean nothing for a pair that isn't in the first.
//
// Those maps could be one field, as a `format.Flat`, but a large file would take longer to open.
part of survey

// A crack of a confirmed face, by its place among that face's cracks. Unlike its meter, that stays
// the same when the house's size is corrected.
pub data CrackId { owner: PlotId, index: Int }

// Whether the pair's wall has a confirmation that hasn't lapsed, even one that's set aside.
pub spec fn Survey.has_confirmation(self, pair: Pair) -> Bool { @confirmed.has(pair) }

spec fn Survey.has_no_confirmation(self) -> Bool {
  @confirmed.is_empty() and @confirmed_in_part.is_empty() and @confirmed_cracks.is_empty()
}

spec fn Survey.has_the_confirmations_of(self, other: Survey) -> Bool {
  identical(@confirmed, other.confirmed)
    and identical(@confirmed_in_part, other.confirmed_in_part)
    and identical(@confirmed_cracks, other.confirmed_cracks)
}

spec fn Survey.confirms_alike(self, other: Survey, pair: Pair) -> Bool {
  @confirmed.get(pair) == other.confirmed.get(pair)
    and @confirmed_in_part.get(pair) == other.confirmed_in_part.get(pair)
    and @confirmed_cracks.get(pair) == other.confirmed_cracks.get(pair)
}

pub fn Survey.confirm(edit self, wall: Wall) {
  claim @is_confirmed(wall) == wall.is_shared()
  claim every pair: Pair {
    wall.id() == :shared(pair) or @confirms_alike(old self, pair)
  }

  // It covers no crack or mismatch that wasn't being queried.
  claim if wall.back is some(far) {
    @confirmed_cracks.get(Pair(wall.front.owner, far.owner)) is some(covered)
      and every id in covered { is_queried_crack(old self, wall.front, far, id) }
  }

  claim if wall.back is some(far) {
    @confirmed_in_part.get(Pair(wall.front.owner, far.owner)) is some(covered)
      and every mismatch in covered {
        queries.differ_in_part_by(old self, wall.front, far, mismatch)
      }
  }

  claim identical(@plots, old @plots)

  back = wall.back else return
  pair = Pair(wall.front.owner, back.owner)
  @confirmed[pair] = (wall.front.face, back.face)
  @confirmed_in_part[pair] = queries.mismatches_in_part(self, wall.front, back)
  @confirmed_cracks[pair] = queried_cracks(self, wall.front, back)
}

pub fn Survey.is_confirmed(self, wall: Wall) -> Bool {
  back = wall.back else return false
  pair = Pair(wall.front.owner, back.owner)
  answered = @confirmed_in_part.get(pair) else []
  @confirmed.get(pair) == (wall.front.face, back.face)
    and queries.mismatches_in_part(self, wall.front, back).all(mismatch => answered.has(mismatch))
    and queried_cracks(self, wall.front, back).all(id => @covers_crack(pair, id))
}

// Somebody has confirmed the very faces that the wall has now, each mismatch in part of it, and
// each crack that's queried.
spec fn Survey.is_answered(self, front: Stretch, back: Stretch) -> Bool {
  pair = Pair(front.owner, back.owner)
  @confirmed.get(pair) == (front.face, back.face)
    and (every mismatch: Mismatch {
      if queries.differ_in_part_by(self, front, back, mismatch) {
        @confirmed_in_part.get(pair) is some(answered) and answered.has(mismatch)
      }
    })
    and every id: CrackId {
      if is_queried_crack(self, front, back, id) and @confirmed_cracks.get(pair) is some(covered) {
        covered.has(id)
      }
    }
}

pub spec fn Survey.is_in_doubt(self, wall: Wall) -> Bool {
  wall.back is some(back)
    and not @is_answered(wall.front, back)
    and any query: Query { queries.calls_for(self, wall, query) }
}

pub fn Survey.open_queries(self, wall: Wall) -> List<Query> {
  claim result.is_empty() != @is_in_doubt(wall)

  if @is_confirmed(wall) { [] } else { queries.conflicts(self, wall) }
}

spec fn names_a_lone_crack(block: Survey, near: Stretch, far: Stretch, id: CrackId) -> Bool {
  id.owner == near.owner
    and near.face.cracks().get(id.index) is some(crack)
    and queries.gapes_alone(block, near, far, crack)
}

// Whether this is a crack that calls for a query, on either side.
spec fn is_queried_crack(block: Survey, front: Stretch, back: Stretch, id: CrackId) -> Bool {
  names_a_lone_crack(block, front, back, id) or names_a_lone_crack(block, back, front, id)
}

fn one_sided_ids(block: Survey, near: Stretch, far: Stretch) -> List<CrackId> {
  claim every id: CrackId { result.has(id) == names_a_lone_crack(block, near, far, id) }

  var found = List<CrackId>()
  for index, crack in near.face.cracks() {
    if queries.is_one_sided(block, near, far, crack) {
      found.push(CrackId { owner: near.owner, index })
    }
  }

  found
}

fn queried_cracks(block: Survey, front: Stretch, back: Stretch) -> List<CrackId> {
  claim every id: CrackId { result.has(id) == is_queried_crack(block, front, back, id) }

  one_sided_ids(block, front, back) + one_sided_ids(block, back, front)
}

// An older save's confirmation has no list, and covers each crack whose opposite meter was already
// seen. `look_at_house` writes that list before any other meter is seen. So while it's still
// missing, every crack that's queried is one of those.
fn Survey.covers_crack(self, pair: Pair, id: CrackId) -> Bool {
  (@confirmed_cracks.get(pair) else return true).has(id)
}

// Makes a change to a house that may leave more of its meters seen.
fn Survey.look_at_house(edit self, id: PlotId, change: fn(edit House)) {
  @list_confirmed_cracks()
  @change_house(id, change)
}

// It has the other's confirmations, with the lists that those were due before anything changed.
spec fn Survey.has_the_listed_confirmations_of(self, other: Survey) -> Bool {
  var listed = other
  listed.list_confirmed_cracks()
  @has_the_confirmations_of(listed)
}

spec fn Survey.differs_only_in_plots_and_lists(self, other: Survey) -> Bool {
  identical(self, Survey { ..other, plots: @plots, confirmed_cracks: @confirmed_cracks })
}

// Writes each list that an older save lacks, while it's still plain which cracks had nothing to be
// compared with.
fn Survey.list_confirmed_cracks(edit self) {
  claim identical(self, Survey { ..old self, confirmed_cracks: @confirmed_cracks })
  claim every pair, listed in old @confirmed_cracks { @confirmed_cracks.get(pair) == listed }

  for pair in @confirmed.keys() {
    if @confirmed_cracks.has(pair) { continue }
    @confirmed_cracks[pair] = queried_as_confirmed(self, pair) else continue
  }
}

// The faces may have changed since, or stand back to back, and the confirmation still come back.
fn queried_as_confirmed(block: Survey, pair: Pair) -> List<CrackId>? {
  (low, high) = (try block.plots.get(pair.low), try block.plots.get(pair.high))
  (front, back) = (try walls.stretch_toward(low, high), try walls.stretch_toward(high, low))
  faces = try block.confirmed.get(pair)
  queried_cracks(block, Stretch { ..front, face: faces.0 }, Stretch { ..back, face: faces.1 })
}

fn Survey.drop_confirmations(edit self) {
  (@confirmed, @confirmed_in_part, @confirmed_cracks) = (Map(), Map(), Map())
}

// Keeps those that still stand, now that a plot has left the outline that it had.
fn Survey.carry_confirmations(edit self, id: PlotId, was: Outline) {
  @confirmed = still_confirmed(@confirmed, @plots, id, was)
}

// A move makes no confirmation up. None comes to cover a crack that it didn't leave on one side
// only, or passes to a wall on another side of its two houses.
spec fn spreads_no_confirmation(was: Survey, now: Survey) -> Bool {
  identical(now.confirmed_in_part, was.confirmed_in_part)
    and identical(now.confirmed_cracks, was.confirmed_cracks)
    and (every pair, faces in now.confirmed {
      was.confirmed.get(pair) is some(before)
        and gape_alike(was.plots, before, now.plots, faces, pair)
    })
    and every pair, _ in now.confirmed {
      side_between(now.plots, pair) == side_between(was.plots, pair)
    }
}

// Each confirmation outlasts this plot's move, unless `may_lapse` says why it needn't.
spec fn confirmations_lapse_for_cause(was: Survey, id: PlotId, now: Survey) -> Bool {
  every pair, faces in was.confirmed {
    now.confirmed.has(pair)
      or (was.plots.get(id) is some(plot) and may_lapse(pair, faces, now.plots, id, plot.outline))
  }
}

fn still_confirmed(
  confirmed: Map<Pair, (Face, Face)>,
  plots: Map<PlotId, Plot>,
  id: PlotId,
  was: Outline,
) -> Map<Pair, (Face, Face)> {
  claim every pair, faces in result {
    confirmed.get(pair) is some(before)
      and identical(carried(pair, before, plots, id, was), some(faces))
  }

  claim every pair, faces in confirmed {
    result.has(pair) or may_lapse(pair, faces, plots, id, was)
  }

  var kept = Map<Pair, (Face, Face)>()
  for pair, faces in confirmed {
    kept[pair] = carried(pair, faces, plots, id, was) else continue
  }

  kept
}

// A confirmed face's cracks are numbered as its house's are, or it would seem to have changed. A
// confirmation lapses if the houses stop touching on that side. A gaping crack was judged by what
// was opposite it, so its confirmation also lapses if that changes.
fn carried(
  pair: Pair,
  faces: (Face, Face),
  plots: Map<PlotId, Plot>,
  id: PlotId,
  was: Outline,
) -> (Face, Face)? {
  if pair.low != id and pair.high != id { return faces }
  now = (plots.get(id) else return faces).outline
  neighbor =
    (plots.get(if pair.low == id { pair.high } else { pair.low }) else return faces).outline
  if now.contact(neighbor)?.side != was.contact(neighbor)?.side { return none }
  if (faces.0.gapes() or faces.1.gapes()) and not was.stays_opposite(neighbor, now) { return none }
  shift = was.shift_to(now, (was.contact(neighbor) else return faces).side)
  if pair.low == id {
    (faces.0.renumbered(shift), faces.1)
  } else {
    (faces.0, faces.1.renumbered(shift))
  }
}

// The wall belongs to the plot that was moved, and either has a gaping crack or is no longer on the
// same side of it.
spec fn may_lapse(
  pair: Pair,
  faces: (Face, Face),
  plots: Map<PlotId, Plot>,
  id: PlotId,
  was: Outline,
) -> Bool {
  plots.get(id) is some(moved) and any key, other in plots {
    (pair == Pair { low: id, high: key } or pair == Pair { low: key, high: id })
      and (faces.0.gapes()
        or faces.1.gapes()
        or moved.outline.contact(other.outline)?.side != was.contact(other.outline)?.side)
  }
}

// The side that the pair's first plot turns to its second, if they touch.
spec fn side_between(plots: Map<PlotId, Plot>, pair: Pair) -> Side? {
  (try plots.get(pair.low)).outline.contact((try plots.get(pair.high)).outline)?.side
}

// Whether the same cracks of a wall gape on one side only, before and after its plots change.
spec fn gape_alike(
  before: Map<PlotId, Plot>,
  was: (Face, Face),
  after: Map<PlotId, Plot>,
  now: (Face, Face),
  pair: Pair,
) -> Bool {
  every index: Int {
    gapes_unmatched(before, pair.low, was.0, index, pair.high, was.1)
        == gapes_unmatched(after, pair.low, now.0, index, pair.high, now.1)
      and gapes_unmatched(before, pair.high, was.1, index, pair.low, was.0)
        == gapes_unmatched(after, pair.high, now.1, index, pair.low, now.0)
  }
}

// Whether this one of our cracks gapes, and none of theirs is within a meter of it on the plan.
// Unlike `queries.gapes_alone`, this doesn't ask whether the meter opposite was seen.
spec fn gapes_unmatched(
  plots: Map<PlotId, Plot>,
  us: PlotId,
  ours: Face,
  index: Int,
  them: PlotId,
  theirs: Face,
) -> Bool {
  plots.get(us) is some(near)
    and plots.get(them) is some(far)
    and near.outline.contact(far.outline) is some(span)
    and ours.cracks().get(index) is some(crack)
    and crack.width == :gaping
    and every other in theirs.cracks() {
      (
        near.outline.start(span.side) + crack.meter - far.outline.start(span.side) - other.meter
      ).abs() > 1
    }
}
