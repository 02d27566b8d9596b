// What can be done with the block as a whole: renaming it, starting another, and files.
import browser
import icons { Icon }
import json
import uploads
import widgets/dialog
import widgets/menus
import ./cursor
import ./notebook
import ./plan/pencil
import ./rules/example { example_block }
import ./rules/survey { Survey }
import ./rules/survey_file
import ./year_forms { NewYearForm, YearForm }

type Prompt = start | rename | year | new_year | open

var prompt: Prompt? = none

pub fn ask_to_start() { @prompt = :start }

pub view BlockMenu() {
  <menus.Menu class="ghost" aria-label="Block menu">
    view label() {
      <Icon name={icons.folder_open}/><span class="wide-only">"Block"</span>
    }
    <menus.MenuItem on.click={ask_to_start()}>"Start a new block"</menus.MenuItem>
    <menus.MenuItem on.click={@prompt = :rename}>"Rename this block"</menus.MenuItem>
    <menus.MenuItem on.click={@prompt = :year}>"Set the year"</menus.MenuItem>
    <menus.MenuItem on.click={@prompt = :new_year}>"Start a new year"</menus.MenuItem>
    <menus.MenuItem on.click={save_file(notebook.block)}>"Save to a file"</menus.MenuItem>
    for index, text in notebook.unreadable_texts key index {
      <menus.MenuItem on.click={save_unreadable(text)}>
        "Save the unreadable survey" if index > 0 { " ({index + 1})" }
      </menus.MenuItem>
    }
    <menus.MenuItem on.click={@prompt = :open}>"Open a file"</menus.MenuItem>
    <menus.MenuItem on.click={switch_to(example_block())}>"Show the example"</menus.MenuItem>
  </menus.Menu>
}

pub view UnreadableAlert() {
  if not notebook.is_unreadable { return }

  text = notebook.unreadable_texts.first() else return

  <p class="alert danger" role="alert">
    "The survey in this browser couldn't be read, so this is the example. "
    <button class="link" on.click={save_unreadable(text)}>"Save its text to a file"</button>
    ", or do that later from the Block menu."
  </p>
}

pub view BlockDialogs() {
  if @prompt is some(asked) {
    <dialog.Dialog aria-labelledby="prompt-title" on.close={@prompt = none}>
      match asked {
        :start => <NameForm
          title="Start a new block"
          first=""
          accept="Start"
          on.name={switch_to(Survey(value))}
        />
        :rename => <NameForm
          title="Rename this block"
          first={notebook.block.name}
          accept="Rename"
          on.name={notebook.change(block => block.name = copy value)}
        />
        :year => <YearForm on.done={@prompt = none}/>
        :new_year => <NewYearForm on.save={save_file(value)} on.done={@prompt = none}/>
        :open => <FileForm/>
      }
    </dialog.Dialog>
  }
  <dialog.ConfirmDialog/>
}

view NameForm(title: Str, first: Str, accept: Str, on.name: Text) {
  var name: Text = first

  fn submit() {
    on.name(@name.trim())
    @prompt = none
  }

  <form on.submit={submit()}>
    <h2 id="prompt-title">{title}</h2>
    <label>"Name of the block" <input value={edit @name}/></label>
    <footer>
      <button type="button" on.click={@prompt = none}>"Cancel"</button>
      <button class="primary" disabled={@name.is_blank()}>{accept}</button>
    </footer>
  </form>
}

view FileForm() {
  var is_unreadable = false

  action read(files: List<File>) {
    restart if running

    text = await Files.read_text(files.first() else return)
    opened = survey_file.read(text else "")
    @is_unreadable = opened is none
    switch_to(opened else return)
    @prompt = none
  }

  <div class="stack">
    <h2 id="prompt-title">"Open a file"</h2>
    <uploads.DropZone class="empty" on.files={read(value)}>
      <p>"Drop a saved survey here."</p>
      <uploads.FileButton accept=".json" multiple={false} on.files={read(value)}>
        "Choose a file"
      </uploads.FileButton>
    </uploads.DropZone>
    if @is_unreadable {
      <p class="danger" role="alert">"That file isn't a survey, or it's damaged."</p>
    }
    <button on.click={@prompt = none}>"Cancel"</button>
  </div>
}

fn save_file(block: Survey) {
  Files.download(File([json.encode(block)], "{block.title()}.json"))
}

fn save_unreadable(text: Str) { Files.download(File([text], "Unreadable survey.json")) }

action switch_to(next: Survey) {
  skip if running

  has_work = not notebook.block.plots.is_empty() and notebook.block != example_block()
  if has_work and not await confirm_replacing(notebook.block.name) { return }
  notebook.open(next)
  pencil.pick(if next.plots.is_empty() { :house } else { :inspect })
  cursor.show_block()
}

fn confirm_replacing(name: Str) -> Bool {
  await dialog.confirm(
    "Replace {name}?",
    detail: "This browser keeps one block at a time. To keep this one, save it to a file first.",
    accept: "Replace",
    is_destructive: true,
  )
}
