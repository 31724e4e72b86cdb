// The group as a tree of cards, with pipes that carry each surplus up to its owner.

import browser
import icons { Icon }
import ../desk
import ../hand
import ../rules/layout { Span }
import ../rules/money
import ../rules/pieces
import ./card { Card }
import ./held { Forecast }

pub view Tree(is_widened: Bool) {
  live spans = layout.spans(desk.group)

  <section
    class="board"
    class.widened={is_widened}
    class.dragging={hand.held is not none}
    aria-label="The group"
    on.mount={hand.set_board(element)}
    on.touchmove={if hand.held is not none { event.prevent_default() }}
  >
    <div class="tree" style.--columns={@spans[0].columns} style.--tiers={desk.group.deepest()}>
      for position, company in desk.group.companies {
        span = @spans[position]
        <div
          class="place"
          class.leaf={span.is_leaf}
          style.--column={span.first + 1}
          style.--span={span.columns}
          style.--row={2 * company.depth + 1}
          style.--depth={company.depth}
        >
          if hand.held is some(piece) and pieces.home_of(piece, desk.group) != company.id {
            <Forecast piece={piece} company={company.id}/>
          } else {
            <Outflow position={position}/>
          }
          <Card company={company} position={position}/>
        </div>
      }
      for depth in 1..=desk.group.deepest() { <Pipes depth={depth} spans={@spans}/> }
      <Beyond/>
    </div>
  </section>
}

// A sign for each side, which tree.css shows while some of the tree is out of sight there. It's
// repeated on each tier, since a tree can be taller than the window.
view Beyond() {
  <div class="beyond" aria-hidden="true">
    <div class="more left">
      for _ in 0..=desk.group.deepest() {
        <span><Icon name={icons.chevrons_left}/>"More to the left"</span>
      }
    </div>
    <div class="more right">
      for _ in 0..=desk.group.deepest() {
        <span><Icon name={icons.chevrons_right}/>"More to the right"</span>
      }
    </div>
  </div>
}

// What leaves a company once its creditors have been paid.
view Outflow(position: Size) {
  live surplus = desk.sale.payouts[position].surplus

  <p class="outflow" class.dry={@surplus == 0}>
    match (position, @surplus) {
      (0, 0) => "Nothing is left for shareholders"
      (0, _) => "{money.brief(@surplus)} is left for shareholders"
      (_, 0) => "Nothing passes up"
      else => "{money.brief(@surplus)} passes up"
    }
    // A phone has no pipes to show where it goes.
    if desk.group.owner_of(position) is some(owner) {
      <span class="owner">" to {desk.group.companies[owner].name}"</span>
    }
  </p>
}

// The pipes from each company at this depth. The drawing is a unit wide for each column.
view Pipes(depth: Int, spans: List<Span>) {
  // The scale doesn't depend on the discount, so a pipe narrows as its flow does.
  live largest = max(
    desk.group.sell(0).payouts.map(payout => payout.surplus).max() else 0,
    desk.group.loan.amount,
  )

  <svg
    class="pipes"
    style.--row={2 * depth}
    viewBox="0 0 {spans[0].columns} 1"
    preserveAspectRatio="none"
    aria-hidden="true"
  >
    for position, company in desk.group.companies if company.depth == depth {
      owner = desk.group.owner_of(position) else continue
      surplus = desk.sale.payouts[position].surplus
      course = pipe_course(spans[position], spans[owner])
      if surplus == 0 {
        <path class="pipe dry" d={course}/>
      } else {
        <path
          class="pipe"
          d={course}
          stroke-width={5.0 + 25.0 * F64(surplus) / F64(max(@largest, surplus))}
        />
        <path class="current" d={course}/>
      }
    }
  </svg>
}

// A pipe meets its owner a little to its own side of the middle, so that sisters' don't overlap.
fn pipe_course(from: Span, to: Span) -> Text {
  start = from.middle()
  end = to.middle() + (start - to.middle()) * 1.4 / F64(to.columns)
  "M{start} 1 C{start} 0.35 {end} 0.65 {end} 0"
}
