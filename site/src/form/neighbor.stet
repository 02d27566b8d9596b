// The part of a wall's page that concerns the house next door.
import icons { Icon }
import ../badges { ConditionBadge }
import ../cursor
import ../notebook
import ../rules/queries
import ../rules/survey { Pair, Plot }
import ../rules/walls { Stretch, Wall, WallId }
import ../wording
import ./elevation { Elevation }

pub view NeighborSection(wall: Wall, stretch: Stretch, next_door: Plot) {
  fn set_shared(is_shared: Bool) {
    pair = Pair(stretch.owner, next_door.id)
    notebook.change(block => block.set_shared(pair, is_shared))
    cursor.follow_wall(
      if is_shared { WallId.shared(pair) } else { :own(stretch.owner, stretch.span) }
    )
  }

  <section class="neighbor">
    <label>
      <input
        type="checkbox"
        role="switch"
        checked={wall.is_shared()}
        on.change={set_shared(checked)}
      />
      "One wall, shared with {next_door.name}"
    </label>
    if wall.stretch_of(next_door.id) is some(far) {
      <FarFace wall={wall} far={far} name={next_door.name}/>
      <Queries wall={wall}/>
      <p class="verdict">
        "The wall counts once, as " <ConditionBadge state={wall.condition()}/>
        if wall.is_cracked_through() { " and a crack goes right through it." }
      </p>
    } else {
      <p class="muted">"Each house has a wall of its own here, and repairs its own."</p>
    }
  </section>
}

view FarFace(wall: Wall, far: Stretch, name: Str) {
  <div class="row far-face">
    <strong>"From the other side"</strong>
    <ConditionBadge state={far.face.condition()}/>
    <button class="ghost small end" on.click={cursor.show_face(far.owner, wall.id())}>
      <Icon name={icons.arrow_left_right}/>"Go to {name}"
    </button>
  </div>
  <Elevation stretch={far}/>
}

view Queries(wall: Wall) {
  conflicts = queries.conflicts(notebook.block, wall)

  if conflicts.is_empty() { return }
  if notebook.block.is_confirmed(wall) {
    <p class="muted">"The two faces differ, and both have been checked again."</p>
  } else {
    <div class="callout queries" role="status">
      <strong>"These don't sound like the same wall"</strong>
      <ul>
        for index, query in conflicts key index {
          <li>{wording.question(notebook.block, wall, query)}</li>
        }
      </ul>
      <button class="small" on.click={notebook.confirm(wall)}>
        "I looked again, and both are right"
      </button>
    </div>
  }
}
