// The fields that describe one face of a wall.
import icons { Icon }
import ../notebook { enter }
import ../rules/condition { grades }
import ../rules/face { Course, Crack, Face, Findings, Material, Obstacle, Width }
import ../rules/walls { Stretch }
import ../wording
import ./elevation { Elevation }

pub view FaceForm(stretch: Stretch) {
  plot = notebook.block.plots.get(stretch.owner) else return
  :house(built) = plot.use else return
  shown = built.shown_face(stretch.span)

  <section class="face">
    <ConditionChoices
      stretch={stretch}
      shown={shown}
      may_repeat={built.may_repeat_grade(stretch.span)}
    />
    <Elevation stretch={stretch}>
      if shown is :seen(_) { <CrackButtons stretch={stretch}/> }
    </Elevation>
    match shown {
      :unvisited => <p class="muted">
        "Choose a condition, or “Not seen” if you couldn't look at it."
      </p>
      :not_seen(_) => {}
      :seen(found) => <FindingsFields stretch={stretch} found={found}/>
    }
    if stretch.is_mixed() { <UnseenPart stretch={stretch} shown={shown}/> }
    if stretch.obstacle is some(obstacle) { <ObstacleField stretch={stretch} obstacle={obstacle}/> }
  </section>
}

view UnseenPart(stretch: Stretch, shown: Face) {
  <div class="callout queries">
    <p>{wording.unseen(stretch)}</p>
    if shown is :seen(_) {
      <button class="small" on.click={enter(stretch, :same_all_along)}>
        "I looked, and it's the same all along"
      </button>
    }
  </div>
}

// A press on the grade that's already chosen sends no change, so it's heard as a click.
view ConditionChoices(stretch: Stretch, shown: Face, may_repeat: Bool) {
  state = shown.condition()

  <fieldset class="choices">
    <legend>"Condition of this face"</legend>
    for grade in grades {
      <label data-condition={grade}>
        <input
          type="radio"
          name="condition"
          checked={state == grade}
          disabled={not stretch.face.allows(grade)}
          on.change={enter(stretch, :grade(grade))}
          on.click={if may_repeat and state == grade { enter(stretch, :grade(grade)) }}
        />
        {grade.label}
      </label>
    }
    <label data-condition="unknown">
      <input
        type="radio"
        name="condition"
        checked={shown is :not_seen(_)}
        disabled={stretch.unseen_meters == 0 and not stretch.face.cracks().is_empty()}
        on.change={enter(stretch, :not_seen(stretch.obstacle else :no_entry))}
      />
      "Not seen"
    </label>
  </fieldset>
  if state != :unknown {
    <small class="muted">
      {state.meaning}
      if not stretch.face.cracks().is_empty() { " Its cracks rule out the faded choices." }
    </small>
  }
}

view CrackButtons(stretch: Stretch) {
  for meter in stretch.span.from..stretch.span.to {
    number = meter - stretch.span.from + 1
    is_cracked = stretch.face.cracks().any(crack => crack.meter == meter)
    <button
      class="plain meter"
      aria-label="Crack in meter {number}"
      aria-pressed={is_cracked}
      on.click={enter(stretch, if is_cracked { :no_crack(meter) } else { :crack(Crack { meter }) })}
    >
      "{number}"
    </button>
  }
}

view ObstacleField(stretch: Stretch, obstacle: Obstacle) {
  <label>
    "Why not?"
    <select value={obstacle} on.change={enter(stretch, :obstacle(value))}>
      for choice in Obstacle.all { <option value={choice.name}>{choice.label}</option> }
    </select>
  </label>
}

view FindingsFields(stretch: Stretch, found: Findings) {
  (left, right) = if stretch.span.side.runs_east() { ("West", "East") } else { ("North", "South") }

  <small class="ends muted">
    <span>{left}</span>"Press a meter to mark a crack"<span>{right}</span>
  </small>
  <ul class="entries" tabindex="-1">
    for crack in found.cracks { <CrackRow stretch={stretch} crack={crack}/> }
  </ul>
  <div class="pair">
    <label>
      "Built of"
      <select value={found.material} on.change={enter(stretch, :material(value))}>
        <option value="">"Can't tell"</option>
        for choice in Material.all { <option value={choice.name}>{choice.label}</option> }
      </select>
    </label>
    <label>
      "Thickness in cm"
      <input
        inputmode="numeric"
        value={found.thickness}
        on.change={enter(stretch, :thickness(value))}
      />
    </label>
  </div>
}

view CrackRow(stretch: Stretch, crack: Crack) {
  fn save(changed: Crack) { enter(stretch, :crack(changed)) }

  number = stretch.offset_of(crack) + 1

  <li>
    <span>"Meter {number}"</span>
    <select
      aria-label="Width of the crack in meter {number}"
      value={crack.width}
      on.change={save(Crack { ..crack, width: value })}
    >
      for choice in Width.all { <option value={choice.name}>{choice.label}</option> }
    </select>
    <select
      aria-label="Course of the crack in meter {number}"
      value={crack.course}
      on.change={save(Crack { ..crack, course: value })}
    >
      for choice in Course.all { <option value={choice.name}>{choice.label}</option> }
    </select>
    <button
      class="ghost icon"
      aria-label="Remove the crack in meter {number}"
      on.click={enter(stretch, :no_crack(crack.meter))}
    >
      <Icon name={icons.x}/>
    </button>
  </li>
}
