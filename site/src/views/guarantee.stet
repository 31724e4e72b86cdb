// The switch that makes a company a guarantor, and what that's worth to the bank.

import ../desk
import ../rules/group { CompanyId }
import ../rules/guarantees
import ../rules/money
import ../rules/what_if

pub view Guarantee(id: CompanyId) {
  live company = desk.group.company(id)
  live is_given = @company.guarantee is not none
  live worth = what_if.worth_of_guarantee(id, desk.group, desk.discount)

  <label class="guarantee">
    <input
      type="checkbox"
      role="switch"
      aria-label="{@company.name} guarantees the loan"
      checked={@is_given}
      on.change={desk.change_to(guarantees.flipped(id, desk.group))}
    />
    <span>"Guarantee"</span>
    <span class="worth" class.some={@worth > 0}>
      "{if @is_given { "adds" } else { "would add" }} {if @worth > 0 { money.brief(@worth) } else { "nothing" }}"
      if @company.remembered_rank is some(rank) {
        ", " <span class="remembered">"as {rank.label}"</span>
      }
    </span>
  </label>
}
