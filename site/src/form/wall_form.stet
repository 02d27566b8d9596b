// The form's page for one wall, as one house sees it.
import icons { Icon }
import ../cursor
import ../notebook
import ../rules/repairs
import ../rules/walls { Stretch, Wall }
import ../wording
import ./earlier_note { EarlierNote }
import ./face_form { FaceForm }
import ./fault_note { FaultNotes }
import ./heading { Heading }
import ./neighbor { NeighborSection }

pub view WallForm(wall: Wall, stretch: Stretch) {
  <Heading
    title="{stretch.span.side.label} wall"
    subtitle="{stretch.span.length()} m, {wording.outlook(notebook.block, wall, stretch)}"
    parent={notebook.block.name_of(stretch.owner)}
    on.back={cursor.show_plot(stretch.owner)}
  />
  <FaceForm stretch={stretch}/>
  <EarlierNote stretch={stretch}/>
  if stretch.beyond is some(id)
      and notebook.block.plots.get(id) is some(beyond)
      and beyond.is_house() {
    <NeighborSection wall={wall} stretch={stretch} next_door={beyond}/>
  }
  <FaultNotes faults={repairs.soaking(notebook.found.faults, wall.id())}/>
  <NextButton wall={wall} stretch={stretch}/>
}

view NextButton(wall: Wall, stretch: Stretch) {
  ids = notebook.found.faces_of(stretch.owner).map(((id, _)) => id)
  position = ids.find(wall.id()) else return

  if ids.get(position + 1) is some(next) {
    <button class="primary" on.click={cursor.show_face(stretch.owner, next)}>
      "Next wall"<Icon name={icons.arrow_right}/>
    </button>
  } else {
    <button class="primary" on.click={cursor.show_plot(stretch.owner)}>"Done"</button>
  }
}
