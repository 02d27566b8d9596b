import ./blocks { add, measured }
import ./condition { Grade }
import ./geometry { Span }
import ./survey { Pair }

// Two houses share a wall of 2 m. Meters 0 and 1 are the first's, and 2 and 3 the second's.
type Meter = Int where 0 <= it <= 3
type Step = grade(Meter, Grade) | grade_all(Grade) | not_seen(Meter) | as_it_was(Meter) | new_year

// A plain model of one meter, whose grades run from 0 for sound to 3 for failing.
data Model { seen: Int? = none, last: Int? = none, last_year: Int = 0 }

const names: List<Text> = ["sound", "worn", "damaged", "failing"]

fn worst(grades: [Int?]) -> Int? {
  highest = try grades.filter_map(grade => grade).max()
  if highest == 0 and grades.has(none) { none } else { highest }
}

fn heading(meters: [Model]) -> Trend? {
  if meters.any(it => it.seen is none and it.last is some(2 | 3)) { return :not_seen_again }
  (then, now) = (try worst(meters.map(it => it.last)), try worst(meters.map(it => it.seen)))
  if now > then { return :worse }
  if now == then and now >= 2 { return :no_better }
  if now < then and meters.all(it => it.seen is not none) { :better } else { none }
}

fn step_model(edit meters: List<Model>, step: Step, year: Int) {
  match step {
    :grade(at, grade) => meters[at].seen = names.find(grade.name)
    :grade_all(grade) => for edit meter in meters { meter.seen = names.find(grade.name) }
    :not_seen(at) => meters[at].seen = none
    :as_it_was(at) => if meters[at].seen is none { meters[at].seen = meters[at].last }
    :new_year => for edit meter in meters {
      if meter.seen is not none { meter = Model { last: meter.seen, last_year: year } }
    }
  }
}

fn span_of(at: Int) -> Span {
  Span { side: if at < 2 { :east } else { :west }, from: at % 2, to: at % 2 + 1 }
}

fn step_survey(edit block: Survey, step: Step, year: Int) {
  match step {
    :grade(at, grade) => block.enter(at / 2 + 1, span_of(at), :grade(grade))
    :grade_all(grade) => for at in 0..4 { block.enter(at / 2 + 1, span_of(at), :grade(grade)) }
    :not_seen(at) => block.enter(at / 2 + 1, span_of(at), :not_seen(:no_entry))
    :as_it_was(at) => block.see_as_it_was(at / 2 + 1, span_of(at))
    :new_year => block.start_year(year, year + 1)
  }
}

test "over the years, a shared wall is reported as a plain model says" (steps: List<Step>) {
  var block = Survey("Test"), meters = List.filled(4, Model {})
  for x in [0, 4] { _ = add(edit block, :house(measured()), x, 0, depth: 2) }
  for step in steps {
    year = block.year() else 2026
    step_model(edit meters, step, year)
    step_survey(edit block, step, year)

    said = compare_walls(block, walls.find_walls(block)).get(:shared(Pair(1, 2)))
    expect said?.trend == heading(meters)
    then = (said else continue).then
    grade = names.find(then.condition.name)
    expect grade == worst(meters.map(it => it.last))
    expect then.year == meters.filter(it => it.last == grade).map(it => it.last_year).max()
  }
}
