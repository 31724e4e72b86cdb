import icons { Icon }
import widgets/shortcuts
import widgets/toasts
import widgets/tooltips
import ./costs_entry
import ./desk
import ./double_click
import ./views/company_forms { CompanyForm, SubsidiaryForm }
import ./editor { Subject }
import ./hand
import ./shelf
import ./views/payments { Payments }
import ./views/piece_forms { AssetForm, DebtForm, LoanForm }
import ./views/borrowers { Borrowers }
import ./views/held { HeldPiece }
import ./views/recovery { Dock, Recovery }
import ./views/toolbar { Hint, Toolbar }
import ./views/tree { Tree }

type Command = undo | redo | let_go

const commands: List<shortcuts.Command<Command>> = [
  shortcuts.Command { id: Command.undo, label: "Undo", keys: "mod+z" },
  shortcuts.Command { id: Command.redo, label: "Redo", keys: "mod+shift+z" },
  shortcuts.Command { id: Command.let_go, label: "Give up a drag", keys: "escape" },
]

fn run(command: Command) {
  match command {
    :undo => desk.undo_change()
    :redo => desk.redo_change()
    :let_go => hand.let_go()
  }
}

view Page() {
  var keys = shortcuts.Listener()
  var is_widened = false

  <div
    class="page"
    class.widened={@is_widened}
    on.mount={
      double_click.watch()
      costs_entry.watch_presses()
    }
    on.keydown={if @keys.press(event, commands) is some(command) { run(command) }}
  >
    <header class="masthead">
      <hgroup>
        <h1>"Who Gets Paid First"</h1>
        <p>
          "Money rises through a group, and every company pays its own creditors before its owner sees a cent."
        </p>
      </hgroup>
      <Toolbar/>
    </header>
    <main class="desk">
      <div class="stage">
        <Unreadable/>
        <div class="above-tree"><Hint/><WidthButton is_widened={edit @is_widened}/></div>
        <Tree is_widened={@is_widened}/>
      </div>
      <aside><Recovery/><Borrowers/></aside>
      <Payments/>
    </main>
    <Dock is_needed={@is_widened}/>
    if editor.subject is some(subject) { <Editor subject={subject}/> }
    if hand.held is some(piece) { <HeldPiece piece={piece}/> }
    <toasts.ToastList/>
    <tooltips.Tooltips/>
  </div>
}

// A wide tree can have the chart's room too.
view WidthButton(edit is_widened: Bool) {
  <button class="small width" on.click={@is_widened = not @is_widened}>
    if @is_widened {
      <Icon name={icons.fold_horizontal}/>"Bring the chart back"
    } else {
      <Icon name={icons.unfold_horizontal}/>"Widen the tree"
    }
  </button>
}

view Unreadable() {
  if desk.is_unreadable {
    <p class="alert danger unreadable" role="alert">
      "The group that was saved in this browser can't be read, so this is an example."
    </p>
  }
  if shelf.is_unreadable {
    <p class="alert danger unreadable" role="alert">
      "The groups that were set aside in this browser can't be read."
    </p>
  }
}

view Editor(subject: Subject) {
  match subject {
    :company(id) => <CompanyForm key={id} company={desk.group.company(id)}/>
    :subsidiary(owner) => <SubsidiaryForm parent={owner}/>
    :piece(:loan) => <LoanForm/>
    :piece(:asset(place)) => <AssetForm
      place={place}
      saved={desk.group.company(place.company).assets.get(place.at)}
    />
    :piece(:debt(place)) => <DebtForm
      place={place}
      saved={desk.group.company(place.company).debts.get(place.at)}
    />
  }
}
