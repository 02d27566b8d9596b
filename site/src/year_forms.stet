// The dialogs that give the survey its year, and start the next.
import icons { Icon }
import ./cursor
import ./notebook
import ./rules/survey { Survey }
import ./rules/years { TooEarly, Year }

pub view YearForm(on.done) {
  var year: Year? = notebook.block.year()
  var problem: TooEarly? = none

  fn submit() {
    chosen = @year else return
    notebook.change(block => block.set_year(chosen)) catch refusal {
      @problem = refusal
      return
    }

    on.done()
  }

  <form on.submit={submit()} on.input={@problem = none}>
    <h2 id="prompt-title">"Set the year"</h2>
    <YearField label="Year of this survey" year={edit @year}/>
    if @problem is some(refusal) { <Refused refusal={refusal}/> }
    <footer>
      <button type="button" on.click={on.done()}>"Cancel"</button>
      <button class="primary">"Set"</button>
    </footer>
  </form>
}

pub view NewYearForm(on.save: Survey, on.done) {
  var typed_closing: Year? = none
  var year: Year? = none
  var problem: TooEarly? = none
  live closing = if notebook.block.year() is some(known) { known } else { @typed_closing }

  // Only the file gets a closing year that was typed here, so that Cancel changes nothing.
  fn save_closing() {
    var closed = copy notebook.block
    closed.set_year(@closing else return) catch _ { panic("it has this year already, or none") }
    on.save(closed)
  }

  fn submit() {
    notebook.start_year(@closing else return, @year else return) catch refusal {
      @problem = refusal
      return
    }

    on.done()
    cursor.show_block()
  }

  <form on.submit={submit()} on.input={@problem = none}>
    <h2 id="prompt-title">"Start a new year"</h2>
    <p class="muted">
      "Every wall will have to be visited again, and remembers what was last found there."
    </p>
    if notebook.block.year() is some(known) {
      <p>"This closes the survey of {known}."</p>
    } else {
      <YearField label="Closing year" year={edit @typed_closing}/>
    }
    <YearField label="New year" year={edit @year}/>
    if @problem is some(refusal) { <Refused refusal={refusal}/> }
    <p class="muted">
      "This browser keeps one year at a time, so save this one to keep its report."
    </p>
    <button type="button" disabled={@closing is none} on.click={save_closing()}>
      <Icon name={icons.download}/>"Save the closing survey to a file"
    </button>
    <footer>
      <button type="button" on.click={on.done()}>"Cancel"</button>
      <button class="primary">"Start"</button>
    </footer>
  </form>
}

view YearField(label: Str, edit year: Year?) {
  <label>
    {label} <input inputmode="numeric" placeholder="Four digits" required value={edit @year}/>
  </label>
}

view Refused(refusal: TooEarly) {
  <p class="danger" role="alert">"The year has to be later than {refusal.follows}."</p>
}
