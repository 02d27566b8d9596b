// The plan of the block, with its key.
import ../notebook
import ../rules/condition { Condition }
import ./drawing { Drawing }
import ./shapes

pub view Plan(children: view(), ...svg) {
  live frame = shapes.frame_of(notebook.block)

  <svg class="plan" viewBox="{@frame.x} {@frame.y} {@frame.width} {@frame.depth}" ...>
    <path class="grid" d={shapes.grid(@frame, 1)}/>
    <path class="grid" d={shapes.grid(@frame, 5)}/>
    <Drawing>children()</Drawing>
  </svg>
}

pub view Legend() {
  <ul class="legend" aria-label="Key to the plan">
    for state in Condition.all {
      <li><i data-condition={state}></i>{state.label}</li>
    }
    <li><i class="shared"></i>"Shared"</li>
    <li><i class="soaked"></i>"Soaked"</li>
    <li><b>"!"</b>"Urgent"</li>
    <li>"↑ North · 1 m squares"</li>
  </ul>
}
