import ../notebook
import ../rules/faults { Fault }
import ../wording

pub view FaultNotes(faults: [Fault]) {
  block = notebook.block

  for fault in faults key (fault.place, fault.cause) {
    <div class="callout fault">
      <strong>"{block.name_of(fault.place)}: {fault.cause.label}."</strong>
      if not fault.soaks.is_empty() {
        <p>"Water from {wording.names(block, fault.sources)} soaks:"</p>
        <ul>
          for id in fault.soaks key id {
            <li>{wording.wall_name(block, notebook.found.walls[id])}</li>
          }
        </ul>
      }
    </div>
  }
}
