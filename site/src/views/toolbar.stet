// The buttons along the top of the page.

import browser
import icons { Icon }
import json
import uploads
import widgets/menus
import widgets/toasts
import ../desk
import ../rules/examples { Example }
import ../rules/group { Group }
import ../rules/group_file { Refusal }
import ../shelf
import ./help { Help }
import ./set_aside { SetAside }

pub view Toolbar() {
  <div class="row toolbar">
    <button
      class="ghost icon"
      aria-label="Undo"
      data-tip="Undo"
      disabled={not desk.can_undo}
      on.click={desk.undo_change()}
    >
      <Icon name={icons.undo_2}/>
    </button>
    <button
      class="ghost icon"
      aria-label="Redo"
      data-tip="Redo"
      disabled={not desk.can_redo}
      on.click={desk.redo_change()}
    >
      <Icon name={icons.redo_2}/>
    </button>
    <StartFrom/>
    <uploads.FileButton
      class="ghost"
      aria-label="Open a file"
      accept=".json"
      multiple={false}
      on.files={for file in value { open_file(file) }}
    >
      <Icon name={icons.folder_open}/><span class="wide-only">"Open"</span>
    </uploads.FileButton>
    <button class="ghost" aria-label="Download this group" on.click={download()}>
      <Icon name={icons.download}/><span class="wide-only">"Download"</span>
    </button>
    <Help/>
  </div>
}

view StartFrom() {
  var shows_shelf = false

  <menus.Menu aria-label="Start from">
    view label() { "Start from" <Icon name={icons.chevron_down}/> }
    for example in Example.all {
      <menus.MenuItem on.click={replace_group(example.group())}>{example.title}</menus.MenuItem>
    }
    if not shelf.groups.is_empty() {
      <menus.MenuItem on.click={@shows_shelf = true}>"A group that you set aside…"</menus.MenuItem>
    }
  </menus.Menu>
  if @shows_shelf {
    <SetAside
      on.open={
        @shows_shelf = false
        replace_group(value)
      }
      on.close={@shows_shelf = false}
    />
  }
}

fn replace_group(other: Group) {
  replaces_own_work = examples.matching(desk.group) is none and other != desk.group
  desk.start_from(other)
  if not replaces_own_work { return }

  if shelf.has_failed {
    toasts.show(
      "Your own group couldn't be set aside. Undo will bring it back, until the page is reloaded.",
      kind: :warning,
      duration: 0s,
    )
  } else {
    toasts.show("Your own group has been set aside. Undo or Start from will bring it back.")
  }
}

fn download() {
  Files.download(File([json.encode(desk.group)], "group.json"))
}

action open_file(file: File) {
  queue if running

  text = await Files.read_text(file) else ""
  opened = group_file.read(text) catch refusal {
    toasts.show("That file {fault_of(refusal)}, so nothing has changed.", kind: :error)
    return
  }

  replace_group(opened)
}

fn fault_of(refusal: Refusal) -> Text {
  match refusal {
    :unknown_key(key) => "has a key that this page doesn't know, \"{key}\""
    :not_a_group => "isn't a group from this page"
  }
}

// An example suggests what to try with it, until it has been changed.
pub view Hint() {
  live example = examples.matching(desk.group)

  <p class="hint">
    <Icon name={icons.hand}/>
    if @example is some(untouched) {
      "{untouched.hint}"
    } else {
      "Drag the loan, an asset or a debt to another company, or click it to change it."
    }
  </p>
}
