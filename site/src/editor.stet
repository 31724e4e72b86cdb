// Which form is open. A form keeps its own draft, and the group only changes when that's saved.

import ./desk
import ./rules/group { CompanyId, Group }
import ./rules/pieces { Item, Piece, Place }

// A new asset or debt has the place just past the end of its company's list.
pub type Subject = piece(Piece) | company(CompanyId) | subsidiary(owner: CompanyId)

pub var subject: Subject? = none

pub fn open(chosen: Subject) { @subject = chosen }

pub fn close() { @subject = none }

pub fn save(changed: Group) {
  close()
  desk.change_to(changed)
}

// Saves the form of an asset or a debt, which names the company `to`.
pub fn save_item(item: Item, place: Place, to: CompanyId) {
  close()
  desk.save_item(item, place, to)
}
