// Generated sessions, in which an analyst changes groups, replaces them and takes that back. Each
// version of a group has a loan of its own size, by which it's known.

import json
import test_tabs { BrowserTab, css, open_tab, role, wait }
import ./helpers { open_file, start_from }
import ./rules/examples { Example }
import ./rules/money { Amount }

with test_tabs

type Step = change | start_from(Example) | open_file | undo | redo | reload | replace_in_other_tab

type Steps = List<Step> where it.size <= 12

// Versions of one group have the same `origin`.
data Version { origin: Int, loan: Amount }

data Session { past: List<Version> = [], shown: Version, future: List<Version> = [] }

fn new_session() -> Session {
  Session { shown: Version { origin: 0, loan: examples.holding_company().loan.amount } }
}

fn Session.go_to(edit self, version: Version) {
  if version.loan == @shown.loan { return }
  @past.push(@shown)
  (@shown, @future) = (version, [])
}

// The file of a group that has a loan of this size.
fn file_with(loan: Amount) -> Text {
  var group = Example.blank.group()
  group.loan.amount = loan
  json.encode(group)
}

// Takes a step on the page and in the session. No two steps have the same `number`.
fn Session.take_step(edit self, step: Step, number: Amount, tab: BrowserTab) {
  match step {
    :change => {
      tab.press_in(css(".chip", showing: "Bank's loan"), "enter")
      tab.type("Amount owed", money.exact(number))
      tab.click("Save")
      @go_to(Version { ..@shown, loan: number })
    }
    :start_from(example) => {
      start_from(tab, example.title)
      @go_to(Version { origin: number, loan: example.group().loan.amount })
    }
    :open_file => {
      open_file(tab, file_with(number))
      @go_to(Version { origin: number, loan: number })
    }
    :undo => if @past.pop() is some(version) {
      tab.click("Undo")
      @future.push(replace(edit @shown, version))
    }
    :redo => if @future.pop() is some(version) {
      tab.click("Redo")
      @past.push(replace(edit @shown, version))
    }
    :reload => {
      tab.reload()
      (@past, @future) = ([], [])
    }
    :replace_in_other_tab => {
      other = open_tab("/")
      open_file(other, file_with(number))
      wait(1s)
      other.close()
      self = Session { shown: Version { origin: number, loan: number } }
    }
  }

  expect tab.texts(css(".headline .amount"))[0].ends_with(" of {money.brief(@shown.loan)}")
}

// The loans of the groups that the page offers to bring back.
fn loans_set_aside(tab: BrowserTab) -> List<Text> {
  tab.click("Start from")
  if tab.count(role(:menuitem, "A group that you set aside…")) == 0 { return [] }
  tab.click("A group that you set aside…")
  tab.texts(css(".shelf .loan"))
}

test "a group that's replaced is kept, and a change is only compared within its own group" (
  steps: Steps,
) {
  set_time_limit(120s)
  tab = open_tab("/")

  // Each group as it was last seen.
  var session = new_session(), latest = Map<Int, Amount>()
  for at, step in steps {
    before = copy session.shown
    session.take_step(step, at + 1, tab)
    latest[session.shown.origin] = session.shown.loan
    if session.shown == before { continue }

    is_same_group = session.shown.origin == before.origin
    expect tab.count(css("polyline.earlier")) == if is_same_group { 1 } else { 0 }
    expect tab.has_text(css(".headline"), "with everything as it stands") == not is_same_group
  }

  tab.reload()
  own_work =
    latest.values().filter(loan => Example.all.all(example => example.group().loan.amount != loan))
  expect loans_set_aside(tab).sorted()
    == own_work.filter(loan => loan != session.shown.loan).map(loan => money.brief(loan)).sorted()
}
