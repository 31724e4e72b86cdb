// The piece that's being dragged. The group only changes at the drop, so there's nothing to put
// back when a drag is interrupted.

import browser
import page
import extra/sortable/dragging
import ./desk
import ./rules/group { CompanyId }
import ./rules/pieces { Piece }

pub var held: Piece? = none

// The company under the pointer, unless that's where the piece came from.
pub var target: CompanyId? = none

// The group as it would be if the piece were dropped now.
pub live preview = if @held is some(piece) and @target is some(to) {
  some(pieces.moved(piece, to, desk.group))
} else {
  none
}

pub live pointer = @drag.pointer

live drag = dragging.drag<Piece>(
  on.lift: lift(value),
  on.follow: aim(),
  on.drop: put_down(),
  on.cancel: let_go(),
)

var board: HTMLElement? = none

pub fn set_board(element: HTMLElement) { @board = element }

pub fn press(piece: Piece, event: PointerEvent) { @drag.begin(piece, event.handle) }

pub fn let_go() {
  @drag.stop()
  (@held, @target) = (none, none)
}

fn lift(piece: Piece) {
  @held = piece
  if @board is some(element) { @drag.capture_in(element) }
  aim()
}

fn aim() {
  piece = @held else return
  home = pieces.home_of(piece, desk.group)
  others: List<CompanyId> = desk.group.companies.map(company => company.id).filter(id => id != home)

  // A card that has been scrolled out of the board still has a box, but can't be seen.
  @target = if is_over(".board") {
    others.first_where(id => is_over("#company-{id}"))
  } else {
    none
  }
}

fn is_over(selector: Str) -> Bool {
  box = page.rect(selector) else return false
  box.x <= @pointer.x <= box.x + box.width and box.y <= @pointer.y <= box.y + box.height
}

fn put_down() {
  aim()
  (lifted, aimed_at) = (@held, @target)
  let_go()
  if lifted is some(piece) and aimed_at is some(to) { desk.move(piece, to) }
}

task scroll_while_dragging {
  run while @held is not none

  var last_frame = await Window.next_frame()
  loop {
    now = await Window.next_frame()
    if @board is some(element) { @drag.scroll_near_edges(element, now - last_frame) }
    last_frame = now
    aim()
  }
}
