// A condition survey for a block of adjoining mud-brick houses.
import ./form/panel { FormPanel }
import ./plan/workbench { Workbench }

view Page() {
  <div>
    <header class="masthead">
      <h1><Emblem/>"Earthen House Survey"</h1>
    </header>
    <main>
      <div class="survey">
        <Workbench/>
        <FormPanel/>
      </div>
    </main>
  </div>
}

// The front of a house, with its pinnacles and its door.
view Emblem() {
  <svg viewBox="0 0 28 28" aria-hidden="true">
    <path d="M1 27 3 5Q4.5 -1 6 5V9H8.5Q10 2 11.5 9H12.5Q14 0 15.5 9H16.5Q18 2 19.5 9H22V5Q23.5 -1 25 5L27 27H17V19Q14 15 11 19V27Z"/>
  </svg>
}
