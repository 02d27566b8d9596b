// The whole record of one block. All else that the page shows is worked out from this.
import json { Json }
import ./face { Crack, Entry, Face, Memory, Mismatch }
import ./geometry { Outline, Side, Span, Spot }
import ./house { House, is_closed, is_seen_as_it_was, keeps_records }
import ./queries { Query }
import ./rates { Rates }
import ./walls { Stretch, Wall }
import ./years { Dating, TooEarly, Year }

part confirmations

pub type PlotId = Int

// A street is an outlet for water, and so is a courtyard that has a drain to one.
pub type Use = house(House) | courtyard(has_drain: Bool) | street

pub data Plot {
  key id: PlotId,
  name: Text,
  outline: Outline,
  use: Use,
  remarks: Text = "",

  // What's recorded of this roof or courtyard is from an earlier year, and nobody has looked since.
  is_unchecked: Bool = false,
}

pub fn Plot.house(self) -> read House? {
  if @use is :house(built) { built } else { none }
}

pub fn Plot.is_house(self) -> Bool { @use is :house(_) }

pub fn Plot.is_outlet(self) -> Bool {
  @use is :street or (@use is :courtyard(true) and not @is_unchecked)
}

// Two plots, which make the same pair whichever is named first.
pub data Pair { low: PlotId, high: PlotId }

pub fn Pair.new(a: PlotId, b: PlotId) -> Pair { Pair { low: min(a, b), high: max(a, b) } }

pub type Refusal = overlaps(name: Text) | cuts_off_records

// A change that's only made once the surveyor has agreed to lose these damaged or failing meters.
pub data NeedsAgreement { meters: List<Spot> }

pub type Survey {
  pub name: Text,
  dating: Dating? = none,
  pub prices: Rates = Rates {},
  pub readonly plots: Map<PlotId, Plot> = Map(),

  // Houses that touch share the wall between them, unless they're listed here.
  pub back_to_back: Set<Pair> = Set(),

  // Only confirmations.stet uses these three, and it says what they hold.
  confirmed: Map<Pair, (Face, Face)> = Map(),
  confirmed_in_part: Map<Pair, List<Mismatch>> = Map(),
  confirmed_cracks: Map<Pair, List<CrackId>> = Map(),

  next_id: PlotId = 1,
}
  claim every id, plot in @plots { plot.id == id and id < @next_id }
  // allow(slow-guard): A block has tens of plots, or a few hundred at the most.
  claim every i, a in @plots {
    every j, b in @plots { i == j or not a.outline.overlaps(b.outline) }
  }

pub Survey is Json

pub fn Survey.new(name: Str) -> Survey { Survey { name } }

pub fn Survey.year(self) -> Year? { @dating?.year }

// The latest year that has been closed.
pub fn Survey.follows(self) -> Year? { @dating?.follows }

pub fn Survey.title(self) -> Text {
  if @year() is some(year) { "{@name} {year}" } else { @name }
}

pub fn Survey.set_year(edit self, year: Year) {
  claim fails == ((old self).follows() is some(closed) and year <= closed)
  claim if fails { identical(self, old self) } else { @year() == year }
  claim @follows() == (old self).follows()

  if @follows() is some(closed) and year <= closed { fail TooEarly { follows: closed } }
  @dating = Dating { year, follows: @follows() }
}

// `closing` is the year to close, if the survey doesn't have one yet.
pub fn Survey.start_year(edit self, closing: Year, year: Year) {
  spec closed = (old self).year() else closing

  claim fails == (year <= closed)
  claim if fails { identical(self, old self) }
  claim if succeeds { @year() == year and @follows() == closed }
  claim if succeeds { @has_no_confirmation() }

  // Nothing from an earlier year counts as seen or checked.
  claim every id: PlotId {
    every spot: Spot { fails or @face_at(id, spot) == :unvisited }
  }

  claim every _, plot in @plots { fails or plot.is_unchecked == (plot.use is not :street) }

  // All else stays.
  claim every id: PlotId { @plots.has(id) == (old self).plots.has(id) }
  claim every id, was in (old self).plots { fails or is_next_year(was, closed, @plots[id]) }
  claim identical((@name, @prices, @back_to_back), old (@name, @prices, @back_to_back))

  follows = @year() else closing
  if year <= follows { fail TooEarly { follows } }
  for _, edit plot in @plots {
    invariant every id, was in (old self).plots {
      if _rest.has(id) {
        identical(@plots[id], was)
      } else {
        is_next_year(was, follows, @plots[id])
      }
    }

    if edit plot.use is :house(built) { built.close_year(follows) }
    plot.is_unchecked = plot.use is not :street
  }

  @dating = Dating { year, follows }
  @drop_confirmations()
}

spec fn is_next_year(was: Plot, closed: Year, now: Plot) -> Bool {
  identical(now, Plot { ..was, use: now.use, is_unchecked: was.use is not :street })
    and if was.use is :house(built) {
      now.use is :house(changed) and is_closed(built, closed, changed)
    } else {
      now.use == was.use
    }
}

// Records that somebody has looked at a roof or a courtyard this year.
pub fn Survey.check(edit self, id: PlotId) {
  claim if (old self).plots.get(id) is some(was) {
    identical(@plots.get(id), some(Plot { ..was, is_unchecked: false }))
  }

  claim every other: PlotId {
    other == id or identical(@plots.get(other), (old self).plots.get(other))
  }

  claim identical(self, Survey { ..old self, plots: @plots })

  if edit @plots.get(id) is some(plot) { plot.is_unchecked = false }
}

pub fn Survey.houses(self) -> List<Plot> { @plots.values().filter(plot => plot.is_house()) }

pub fn Survey.name_of(self, id: PlotId) -> Text { @plots[id].name }

pub fn Survey.names_of(self, ids: [PlotId]) -> List<Text> { ids.map(id => @name_of(id)) }

pub spec fn Survey.has(self, plot: Plot) -> Bool {
  @plots.get(plot.id) is some(kept) and identical(kept, plot)
}

// What's recorded about one meter of a plot's walls.
pub fn Survey.face_at(self, id: PlotId, spot: Spot) -> Face {
  if @plots.get(id) is some(plot) and plot.use is :house(built) {
    built.face_at(spot)
  } else {
    :unvisited
  }
}

pub fn Survey.memory_at(self, id: PlotId, spot: Spot) -> Memory? {
  (try (try @plots.get(id)).house()).memory_at(spot)
}

// Whether this is the plot that's just outside a spot, or is none and nothing has been drawn there.
pub spec fn Survey.is_beyond(self, outline: Outline, spot: Spot, beyond: PlotId?) -> Bool {
  (if beyond is some(drawn) { @plots.has(drawn) })
    and every id, other in @plots { outline.looks_onto(spot, other.outline) == (beyond == id) }
}

// Makes a change that has nothing to say about any face. The claims are proved of each closure that
// the page passes, so they cover a handler that's added later too.
pub fn Survey.amend<R: Owned, E>(edit self, make_change: pure fn(edit Survey) -> R fails E) -> R
    fails E {
  // No plot goes, since its findings and memories would go with it.
  claim every id, _ in (old self).plots { @plots.has(id) }

  // Each plot has the faces that it had, and a new one is unvisited.
  claim every id, _ in @plots {
    every spot: Spot { @face_at(id, spot) == (old self).face_at(id, spot) }
  }

  // It has the memories that it had too, and a new one has none.
  claim every id, _ in @plots {
    every spot: Spot { @memory_at(id, spot) == (old self).memory_at(id, spot) }
  }

  claim @follows() == (old self).follows()

  // No edit checks a plot, and a new one needs no check.
  claim every id, plot in @plots {
    plot.is_unchecked == ((old self).plots.get(id)?.is_unchecked else false)
  }

  claim every id, plot in @plots {
    if (old self).plots.get(id) is some(was) { plot.outline == was.outline }
  }

  claim @has_the_confirmations_of(old self)

  make_change(edit self)
}

// Returns a plot that's in the way of this outline, other than the one that's being moved.
pub fn Survey.plot_in_the_way(self, outline: Outline, moving: PlotId? = none) -> read Plot? {
  claim (result is none)
    == every id, plot in @plots { moving == id or not plot.outline.overlaps(outline) }

  for id, plot in @plots {
    if moving != id and plot.outline.overlaps(outline) { return plot }
  }

  none
}

pub fn Survey.add(edit self, name: Str, outline: Outline, take use: Use) -> PlotId {
  claim succeeds == every _, plot in old @plots { not plot.outline.overlaps(outline) }
  claim if fails { identical(self, old self) }

  if @plot_in_the_way(outline) is some(other) { fail Refusal.overlaps(other.name) }
  id = @next_id
  @next_id += 1
  @plots[id] = Plot { id, name, outline, use }
  id
}

// Moves or resizes a plot. `is_same_meter` says where its records go. `agreed` has the meters that
// the surveyor has agreed to lose.
pub fn Survey.place(edit self, id: PlotId, outline: Outline, agreed: [Spot] = []) {
  claim if fails { identical(self, old self) }

  // No meter that was last seen damaged or failing is cut off without that agreement.
  claim if succeeds and (old self).plots.get(id) is some(plot) and plot.use is :house(built) {
    every spot: Spot {
      if built.would_lose_damage_at(spot, plot.outline, outline) { agreed.has(spot) }
    }
  }

  claim every other: PlotId {
    other == id or identical(@plots.get(other), (old self).plots.get(other))
  }

  // Nothing slides along its wall, and no meter that's added counts as seen.
  claim if succeeds and (old self).plots.get(id) is some(plot) and plot.use is :house(built) {
    @plots.get(id) is some(placed)
      and placed.outline == outline
      and placed.use is :house(changed)
      and keeps_records(built, plot.outline, changed, outline)
      and changed.is_blank_where_added(plot.outline, outline)
  }

  claim if succeeds and (old self).plots.get(id) is some(plot) {
    @plots.get(id) is some(placed) and placed.outline == outline and is_same_plot(plot, placed)
  }

  // Nobody is asked about a change that's refused anyway, or that loses no such meter.
  claim if (old self).plots.get(id) is some(plot) {
    is_refused = (old self).plot_in_the_way(outline, moving: id) is not none
      or (plot.use is :house(built) and built.would_lose_a_crack_or_spout(plot.outline, outline))
    is_unagreed = plot.use is :house(built) and any spot: Spot {
      built.would_lose_damage_at(spot, plot.outline, outline) and not agreed.has(spot)
    }

    fails == (is_refused or is_unagreed)
      and (fails NeedsAgreement { .. }) == (is_unagreed and not is_refused)
  }

  claim spreads_no_confirmation(old self, self)
  claim confirmations_lapse_for_cause(old self, id, self)

  if @plot_in_the_way(outline, moving: id) is some(other) { fail Refusal.overlaps(other.name) }
  if not @plots.has(id) { return }
  was = @plots[id].outline
  if @plots[id].use is :house(built) {
    if not built.fits(was, outline) { fail Refusal.cuts_off_records }
    lost = built.damage_cut_off(was, outline)
    if not lost.all(spot => agreed.has(spot)) { fail NeedsAgreement { meters: lost } }
    @plots[id].use = :house(built.remeasured(was, outline))
  }

  @plots[id].outline = outline
  @carry_confirmations(id, was)
}

// Whether a plot has kept all that doesn't depend on where it is.
spec fn is_same_plot(was: Plot, now: Plot) -> Bool {
  (now.name, now.remarks, now.is_unchecked) == (was.name, was.remarks, was.is_unchecked)
    and if was.use is :house(built) {
      now.use is :house(changed)
        and (changed.height(), changed.slope) == (built.height(), built.slope)
    } else {
      now.use == was.use
    }
}

// `agreed` has the meters that the surveyor has agreed to lose.
pub fn Survey.remove(edit self, id: PlotId, agreed: [Spot] = []) {
  // It fails just if it would lose an unagreed meter that was last seen damaged or failing.
  claim fails
    == ((old self).plots.get(id) is some(plot) and plot.use is :house(built) and any spot: Spot {
      plot.outline.has(spot) and built.was_last_seen_damaged(spot) and not agreed.has(spot)
    })

  claim if fails { identical(self, old self) } else { not @plots.has(id) }
  claim every other: PlotId {
    other == id or identical(@plots.get(other), (old self).plots.get(other))
  }

  claim identical(self, Survey { ..old self, plots: @plots })

  if @plots.get(id) is some(plot) and plot.use is :house(built) {
    lost = built.damaged_meters(plot.outline)
    if not lost.all(spot => agreed.has(spot)) { fail NeedsAgreement { meters: lost } }
  }

  @plots.retain((other, _) => other != id)
}

// A blank name is ignored, since the report has no other way to speak of a plot.
pub fn Survey.rename(edit self, id: PlotId, name: Str) {
  if edit @plots.get(id) is some(plot) and not name.is_blank() { plot.name = name.trim() }
}

pub fn Survey.set_remarks(edit self, id: PlotId, remarks: Str) {
  if edit @plots.get(id) is some(plot) { plot.remarks = remarks }
}

pub fn Survey.set_drain(edit self, id: PlotId, has_drain: Bool) {
  if edit @plots.get(id) is some(plot) and plot.use is :courtyard(_) {
    plot.use = :courtyard(has_drain)
  }
}

pub fn Survey.change_house(edit self, id: PlotId, change: fn(edit House)) {
  if edit @plots.get(id) is some(plot) and edit plot.use is :house(built) { change(edit built) }
}

pub fn Survey.enter(edit self, id: PlotId, span: Span, entry: Entry) {
  // All that's proved of House.enter holds for this house, and no other face changes.
  claim if (old self).plots.get(id) is some(was) and was.use is :house(built) {
    @plots.get(id) is some(plot)
      and identical(plot, Plot { ..was, use: :house(after_entry(built, span, entry)) })
  }

  claim every other: PlotId {
    every spot: Spot {
      (was, now) = ((old self).face_at(other, spot), @face_at(other, spot))
      now == was or (other == id and span.has(spot))
    }
  }

  // No entry changes a memory, or checks a roof.
  claim every other, plot in @plots {
    plot.is_unchecked == (old self).plots[other].is_unchecked
      and every spot: Spot { @memory_at(other, spot) == (old self).memory_at(other, spot) }
  }

  claim @has_the_listed_confirmations_of(old self)

  @look_at_house(id, built => built.enter(span, entry))
}

spec fn after_entry(built: House, span: Span, entry: Entry) -> House {
  var changed = built
  changed.enter(span, entry)
  changed
}

pub fn Survey.see_as_it_was(edit self, id: PlotId, span: Span) {
  claim if (old self).plots.get(id) is some(was) and was.use is :house(built) {
    @plots.get(id) is some(plot)
      and identical(plot, Plot { ..was, use: plot.use })
      and plot.use is :house(changed)
      and is_seen_as_it_was(built, span, changed)
  }

  claim every other: PlotId {
    other == id or identical(@plots.get(other), (old self).plots.get(other))
  }

  claim @differs_only_in_plots_and_lists(old self)
  claim @has_the_listed_confirmations_of(old self)

  @look_at_house(id, built => built.see_as_it_was(span))
}

// Whether the two differ in nothing but this year's findings about their houses' walls.
pub spec fn differ_only_in_faces(was: Survey, now: Survey) -> Bool {
  identical(now, Survey { ..was, plots: now.plots })
    and (every id: PlotId { now.plots.has(id) == was.plots.has(id) })
    and every id, before in was.plots {
      after = now.plots[id]
      identical(after, Plot { ..before, use: after.use })
        and if before.use is :house(built) {
          after.use is :house(changed) and house.differ_only_in_faces(built, changed)
        } else {
          after.use == before.use
        }
    }
}

pub fn Survey.set_shared(edit self, pair: Pair, is_shared: Bool) {
  claim every other: Pair {
    @back_to_back.has(other)
      == if other == pair { not is_shared } else { old @back_to_back.has(other) }
  }

  if is_shared { @back_to_back.swap_remove(pair) } else { @back_to_back.add(pair) }
}

pub fn Survey.share_a_wall(self, a: Plot, b: Plot) -> Bool {
  a.is_house()
    and b.is_house()
    and a.outline.contact(b.outline) is not none
    and not @back_to_back.has(Pair(a.id, b.id))
}

// All that's claimed of shared walls would be true if none were ever found to be shared.
pub proof fn neighbors_share_a_wall(block: Survey, a: Plot, b: Plot, spot: Spot) {
  require block.has(a), block.has(b), a.use is :house(_), b.use is :house(_)
  require a.outline.looks_onto(spot, b.outline)
  claim block.share_a_wall(a, b) != block.back_to_back.has(
    if a.id < b.id { Pair { low: a.id, high: b.id } } else { Pair { low: b.id, high: a.id } }
  )
}
