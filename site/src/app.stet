// A condition survey for a block of adjoining mud-brick houses.
import icons { Icon }
import widgets/dialog
import widgets/shortcuts { Command }
import widgets/tabs
import widgets/toasts
import widgets/tooltips
import ./block_menu { BlockDialogs, BlockMenu, UnreadableAlert }
import ./cursor { Screen }
import ./form/panel { FormPanel }
import ./notebook
import ./placing
import ./plan/pencil
import ./plan/workbench { Workbench }
import ./removing
import ./report/done_button
import ./report/report { Report }

// The survey is changed in these ways and no others, whatever handler is added later.
claim never uses Storage.set except [
  notebook.change,
  notebook.enter,
  notebook.see_as_it_was,
  notebook.mark_done,
  notebook.place,
  notebook.remove,
  notebook.confirm,
  notebook.check,
  notebook.start_year,
  notebook.open,
  notebook.step_back,
  notebook.step_forward,
]

// Only the surveyor's yes agrees to cut off a damaged meter.
claim before notebook.place(id, _, agreed) {
  agreed.is_empty()
    or (dialog.confirm returned true and placing.confirm_losing(id, agreed) returned true)
}

// Only the surveyor's yes agrees to remove a house that has one.
claim before notebook.remove(id, agreed) {
  agreed.is_empty()
    or (dialog.confirm returned true and removing.confirm_removing(id, agreed) returned true)
}

// Only the surveyor's yes marks a wall as done, and it's the wall that was asked about.
claim before notebook.mark_done(wall) {
  dialog.confirm returned true and done_button.confirm_done(wall) returned true
}

type Shortcut = undo | redo | cancel

const commands = [
  Command { id: Shortcut.undo, label: "Undo", keys: "mod+z" },
  Command { id: Shortcut.redo, label: "Redo", keys: "mod+shift+z" },
  Command { id: Shortcut.cancel, label: "Cancel a drag", keys: "escape" },
]

view Page() {
  var listener = shortcuts.Listener()

  fn press(key: KeyEvent) {
    shortcut = @listener.press(key, commands) else return
    match shortcut {
      :undo => notebook.step_back()
      :redo => notebook.step_forward()
      :cancel => pencil.cancel()
    }
  }

  <div on.keydown={press(event)}>
    <header class="masthead">
      <h1><Emblem/>"Earthen House Survey"</h1>
      <tabs.Tabs
        id="screens"
        class="screens"
        aria-label="Screens"
        items={Screen.all}
        selected={cursor.screen}
        on.select={cursor.show_screen(value)}
      >
        view label(screen) { {screen.label} }
      </tabs.Tabs>
      <div class="actions"><UndoButtons/><BlockMenu/></div>
    </header>
    <main id="content" tabindex="-1">
      <UnreadableAlert/>
      <tabs.Panel id="screens" class="screen">
        match cursor.screen {
          :survey => <div class="survey"><Workbench/><FormPanel/></div>
          :report => <Report/>
        }
      </tabs.Panel>
    </main>
    <BlockDialogs/>
    <toasts.ToastList/>
    <tooltips.Tooltips/>
  </div>
}

view UndoButtons() {
  <button
    class="ghost icon"
    aria-label="Undo"
    data-tip="Undo"
    disabled={not notebook.can_undo}
    on.click={notebook.step_back()}
  >
    <Icon name={icons.undo_2}/>
  </button>
  <button
    class="ghost icon"
    aria-label="Redo"
    data-tip="Redo"
    disabled={not notebook.can_redo}
    on.click={notebook.step_forward()}
  >
    <Icon name={icons.redo_2}/>
  </button>
}

// The front of a house, with its pinnacles and its door.
view Emblem() {
  <svg viewBox="0 0 28 28" aria-hidden="true">
    <path d="M1 27 3 5Q4.5 -1 6 5V9H8.5Q10 2 11.5 9H12.5Q14 0 15.5 9H16.5Q18 2 19.5 9H22V5Q23.5 -1 25 5L27 27H17V19Q14 15 11 19V27Z"/>
  </svg>
}
