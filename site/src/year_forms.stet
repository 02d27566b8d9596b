// The dialogs that give the survey its year.
import ./notebook
import ./rules/years { TooEarly, Year }

pub view YearForm(on.done) {
  var year: Year? = notebook.block.year()
  var problem: TooEarly? = none

  fn submit() {
    chosen = @year else return
    notebook.change(block => block.set_year(chosen)) catch refusal {
      @problem = refusal
      return
    }

    on.done()
  }

  <form on.submit={submit()} on.input={@problem = none}>
    <h2 id="prompt-title">"Set the year"</h2>
    <YearField label="Year of this survey" year={edit @year}/>
    if @problem is some(refusal) { <Refused refusal={refusal}/> }
    <footer>
      <button type="button" on.click={on.done()}>"Cancel"</button>
      <button class="primary">"Set"</button>
    </footer>
  </form>
}

view YearField(label: Str, edit year: Year?) {
  <label>
    {label} <input inputmode="numeric" placeholder="Four digits" required value={edit @year}/>
  </label>
}

view Refused(refusal: TooEarly) {
  <p class="danger" role="alert">"The year has to be later than {refusal.follows}."</p>
}
