import ../notebook
import ../rules/survey { Plot }

// Asks for this year's look at a roof or a courtyard.
pub view CheckNote(plot: Plot) {
  <div class="callout queries unchecked">
    <strong>"Not checked this year"</strong>
    <p>"Put right whatever has changed. Until it's checked, water here counts as trapped."</p>
    <button class="small" on.click={notebook.check(plot.id)}>"I checked this"</button>
  </div>
}
