// What's drawn while a piece is being dragged.

import ../desk
import ../hand
import ../rules/group { CompanyId }
import ../rules/money
import ../rules/pieces { Piece }

// A label that follows the pointer.
pub view HeldPiece(piece: Piece) {
  <div
    class="held"
    class.bank={piece == :loan}
    style.left="{hand.pointer.x}px"
    style.top="{hand.pointer.y}px"
  >
    match piece {
      :loan => "Bank's loan"
      :asset(place) => "{pieces.asset_at(place, desk.group).name}"
      :debt(place) => "{pieces.debt_at(place, desk.group).name}"
    }
  </div>
}

// What the bank would recover if the piece were dropped on this company.
pub view Forecast(piece: Piece, company: CompanyId) {
  live recovered = pieces.moved(piece, company, desk.group).recovery(desk.discount)
  live now = desk.sale.recovered()

  <p class="forecast" class.better={@recovered > @now} class.worse={@recovered < @now}>
    "Bank gets {money.percent(@recovered, desk.group.loan.amount)}"
  </p>
}
