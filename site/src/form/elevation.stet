// One face of a wall, seen from in front. Its north or west end is always on the left, so that
// cracks on the two faces of a shared wall line up.
import ../rules/face { Course }
import ../rules/walls { Stretch }

const width = 400.0

// `children` lie over the drawing, each taking an equal part of its length.
pub view Elevation(stretch: Stretch, children: view()) {
  state = stretch.face.condition()
  pitch = width / F64(stretch.span.length())

  <div class="elevation" data-condition={state}>
    <svg viewBox="0 0 {width} 90" aria-hidden="true">
      <path class="plaster" d="M0 90 2 12Q9 -8 16 12H384Q391 -8 398 12L400 90Z"/>
      if state == :unknown {
        <text x="200" y="56">{caption(stretch.face == :unvisited, stretch.is_mixed())}</text>
      } else {
        <path class="beams" d="M20 24H390"/>
        if state.is_at_least(:worn) { <Streaks/> }
        if state.is_at_least(:damaged) { <BareBricks x={46} y={58}/> }
        if state == :failing { <BareBricks x={178} y={40}/> }
      }
      for crack in stretch.face.cracks() {
        <path
          class="crack"
          data-width={crack.width}
          transform="translate({((F64(stretch.offset_of(crack)) + 0.5) * pitch).to_fixed(0)} 52)"
          d={outline_of(crack.course)}
        />
      }
    </svg>
    <div class="meters">children()</div>
  </div>
}

table caption(is_to_visit: Bool, is_mixed: Bool) -> Str {
  true  | false => "Not visited yet"
  true  | true  => "Only partly visited"
  false | false => "Nobody could see this face"
  false | true  => "Only partly seen"
}

table outline_of(course: Course) -> Literal {
  :vertical   => "M1 -34 -3 -22 3 -12 -2 0 3 10 -2 20 1 32"
  :diagonal   => "M-20 -30 -16 -18 -7 -14 -5 -2 5 2 7 14 16 18 20 30"
  :horizontal => "M-28 1 -19 -3 -10 2 0 -2 9 3 18 -2 28 1"
}

view Streaks() {
  <path
    class="streaks"
    d="M38 15v24M47 15v14M126 15v34M135 15v18M214 15v16M258 15v30M267 15v44M276 15v20M352 15v28"
  />
}

view BareBricks(x: Int, y: Int) {
  <g class="bricks" transform="translate({x} {y})">
    <path class="mortar" d="M-4 14Q-2 -4 22 -3T58 4Q68 16 56 27T10 28Q-5 26 -4 14Z"/>
    <path class="courses" d="M9 4H52M2 13H60M9 22H52"/>
  </g>
}
