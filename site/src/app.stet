// A condition survey for a block of adjoining mud-brick houses.
import ./plan/plan { Legend, Plan }

view Page() {
  <main class="flow">
    <h1>"Earthen House Survey"</h1>
    <Plan role="img" aria-label="Plan of the block"/>
    <Legend/>
  </main>
}
