// The part of an asset's form that pledges it.

import ../desk
import ../rules/group { Company, Holder }
import ../rules/holders

// A form may have a second holder and no first, until it's saved.
pub data Draft { first: Holder? = none, second: Holder? = none }

pub view ChargeFields(company: Company, draft: Draft, on.change: Draft) {
  live creditors = holders.creditors_of(company)

  // Making the second holder first changes their places.
  fn set_first(first: Holder?) {
    is_swap = first is not none and first == draft.second
    on.change(Draft { first, second: if is_swap { draft.first } else { draft.second } })
  }

  <HolderField
    label="First charge"
    holder={draft.first}
    choices={@creditors}
    company={company}
    on.choose={set_first(value)}
  />
  <HolderField
    label="Second charge"
    holder={draft.second}
    choices={@creditors.filter(holder => holder != draft.first)}
    company={company}
    on.choose={on.change(Draft { ..draft, second: value })}
    is_disabled={draft == Draft {}}
  />
  if draft.first is none and draft.second is not none {
    <small class="muted note">"With no first charge, the second becomes first."</small>
  }
}

view HolderField(
  label: Str,
  holder: Holder?,
  choices: List<Holder>,
  company: Company,
  on.choose: Holder?,
  is_disabled: Bool = false,
) {
  <label>
    {label}
    <select
      aria-label={label}
      disabled={is_disabled}
      value={holder?.position()}
      on.change={on.choose(choices.first_where(choice => choice.position() == value))}
    >
      <option value="">"None"</option>
      for choice in choices key choice.position() {
        <option value="{choice.position()}">{holders.name_of(choice, company)}</option>
      }
    </select>
    if holder is some(chosen) { <Caution holder={chosen} company={company}/> }
  </label>
}

// Says where a charge won't do what it may seem to.
view Caution(holder: Holder, company: Company) {
  live rank = match holder {
    :bank => desk.group.bank_rank_at(company)
    :debt(at) => some(company.debts[at].rank)
  }

  if @rank is none {
    <small class="note">
      "This charge is idle while {company.name} neither borrows nor guarantees. It keeps its place, and takes nothing."
    </small>
  } else if @rank == :secured {
    <small class="note">
      "{holders.name_of(holder, company)} ranks Secured, which is a place in line for all that's left after the charges. An ordinary mortgage is a charge with the rank Unsecured."
    </small>
  }
}
