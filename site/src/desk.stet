// The group that the analyst is working on, and the sale that's imagined for it.

import storage
import extra/undo { History }
import widgets/toasts
import ./editor
import ./hand
import ./rules/curve { Curve, curve_of }
import ./rules/examples
import ./rules/group { CompanyId, Discount, Group }
import ./rules/holders
import ./rules/pieces { Item, Piece, Place }
import ./rules/report { Outcome }
import ./rules/tints { tints_of }
import ./shelf

live saved_group =
  storage.slot("group", examples.holding_company(), on.outside_change: follow_other_tab())

live saved_discount = storage.slot<Discount>("discount", 25, area: :session, shows_notice: false)

// These are kept apart from their slots, so that the page still works if nothing can be saved.
pub var group = @saved_group.value
pub var discount = @saved_discount.value

// The bank's recovery before the latest change, to compare with, unless that was in another group.
pub var earlier_curve: Curve? = none

// A change keeps the origin, and starting from another group gives a new one.
data Version { origin: Int, group: Group }

var origin = 0
var history = History<Version>.new(max_steps: 200)

live version = Version { origin: @origin, group: @group }

pub live outcome = Outcome(@group, @discount)
pub live sale = @outcome.sale
pub live curve = curve_of(@group)
pub live tints = tints_of(@group)
pub live can_undo = @history.can_undo()
pub live can_redo = @history.can_redo()
pub live is_unreadable = @saved_group.is_unreadable

pub fn set_discount(percent: Discount) {
  @discount = percent
  @saved_discount.set(percent)
}

pub fn change_to(changed: Group) { go_to(Version { origin: @origin, group: changed }) }

// An asset or a debt only changes company by one of these two, so that whoever loses a charge is
// always named.
pub fn move(piece: Piece, to: CompanyId) {
  announce_losses(piece, to)
  change_to(pieces.moved(piece, to, @group))
}

pub fn save_item(item: Item, place: Place, to: CompanyId) {
  if pieces.replaced_by(item, place, @group) is some(piece) { announce_losses(piece, to) }
  change_to(pieces.with_item(item, place, to, @group))
}

fn announce_losses(piece: Piece, to: CompanyId) {
  if to == pieces.home_of(piece, @group) { return }
  losses = holders.losses(piece, @group)
  if not losses.is_empty() { toasts.show(losses.join(" "), kind: :warning, duration: 10s) }
}

pub fn start_from(other: Group) { go_to(Version { origin: @origin + 1, group: other }) }

fn go_to(next: Version) {
  if next.group == @group { return }
  @history.record(@version)
  adopt(next)
}

pub fn undo_change() {
  var restored = copy @version
  if @history.undo(edit restored) { adopt(restored) }
}

pub fn redo_change() {
  var restored = copy @version
  if @history.redo(edit restored) { adopt(restored) }
}

// A group goes on the shelf before it's saved over, and only comes off once it has been saved.
fn adopt(next: Version) {
  is_replacement = next.origin != @origin
  if is_replacement { shelf.put(@group) }
  show(next)
  @saved_group.set(next.group)
  if is_replacement and not @saved_group.has_failed { shelf.remove(next.group) }
}

// Undo would take back the other tab's work, so the history starts again. That tab may have started
// from another group, so this counts as one.
fn follow_other_tab() {
  if editor.subject is not none { toasts.show("The group was changed in another tab.") }
  @history.clear()
  show(Version { origin: @origin + 1, group: @saved_group.value })
}

// A drag or a form knows its piece by position, which may mean something else in the new group.
fn show(next: Version) {
  // New costs move no piece, so a drag goes on. Its lift can be what finishes their entry.
  if next.group != Group { ..@group, cost_percent: next.group.cost_percent } { hand.let_go() }
  editor.close()
  @earlier_curve = if next.origin == @origin { @curve } else { none }
  (@origin, @group) = (next.origin, next.group)
}
