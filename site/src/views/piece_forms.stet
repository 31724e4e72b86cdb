// The forms for the loan, an asset and a debt.

import ../desk
import ../editor
import ../rules/group { Asset, CompanyId, Debt, Group, Loan, Name, charges_for }
import ../rules/money
import ../rules/pieces { Place }
import ../rules/waterfall { Rank }
import ./charge_fields { ChargeFields, Draft }
import ./fields { AmountField, CompanyField, Form, NameField, RankField }

pub view LoanForm() {
  var amount = money.editable(desk.group.loan.amount)
  var rank = desk.group.loan.rank
  var borrower = desk.group.loan.borrower
  var was_tried = false

  fn save() {
    loan = Loan { amount: money.read(@amount) else return, rank: @rank, borrower: @borrower }
    editor.save(Group { ..desk.group, loan })
  }

  <Form title="The bank's loan" was_tried={edit @was_tried} can_remove={false} on.save={save()}>
    <AmountField label="Amount owed" text={edit @amount} was_tried={@was_tried}/>
    <RankField rank={edit @rank}/>
    <CompanyField label="Borrower" id={edit @borrower} choices={desk.group.companies}/>
  </Form>
}

// `saved` is none for an asset that's being added.
pub view AssetForm(place: Place, saved: Asset?) {
  var name: Text = saved?.name else ""
  var amount = saved.map(asset => money.editable(asset.value)) else ""
  var home = place.company
  var was_tried = false

  // Holders only mean something in their own company, so each company has its own draft.
  var drafts: Map<CompanyId, Draft> = Map.of(
    [place.company],
    id => (id, Draft { first: saved?.first_holder(), second: saved?.second_holder() }),
  )
  live draft = @drafts.get(@home) else Draft {}

  fn save() {
    asset = Asset {
      name: Name.of(@name.trim()) else return,
      value: money.read(@amount) else return,
      charges: charges_for(@draft.first, @draft.second),
    }

    editor.save_item(:asset(asset), place, @home)
  }

  <Form
    title={if saved is none { "Add an asset" } else { "Change the asset" }}
    was_tried={edit @was_tried}
    can_remove={saved is not none}
    on.save={save()}
    on.remove={editor.save(pieces.without_asset(place, desk.group))}
  >
    <NameField label="Asset" name={edit @name} was_tried={@was_tried}/>
    <AmountField label="Book value" text={edit @amount} was_tried={@was_tried}/>
    <CompanyField label="Held by" id={edit @home} choices={desk.group.companies}/>
    if @home != place.company and saved?.charges is not none {
      <small class="muted">"Moving the asset releases the charges that it has now."</small>
    }
    <ChargeFields
      key={@home}
      company={desk.group.company(@home)}
      draft={@draft}
      on.change={@drafts[@home] = value}
    />
  </Form>
}

// `saved` is none for a debt that's being added.
pub view DebtForm(place: Place, saved: Debt?) {
  var name: Text = saved?.name else ""
  var amount = saved.map(debt => money.editable(debt.amount)) else ""
  var rank = saved?.rank else Rank.unsecured
  var debtor = place.company
  var was_tried = false

  fn save() {
    debt = Debt {
      name: Name.of(@name.trim()) else return,
      amount: money.read(@amount) else return,
      rank: @rank,
    }

    editor.save_item(:debt(debt), place, @debtor)
  }

  <Form
    title={if saved is none { "Add a debt" } else { "Change the debt" }}
    was_tried={edit @was_tried}
    can_remove={saved is not none}
    on.save={save()}
    on.remove={editor.save(pieces.without_debt(place, desk.group))}
  >
    <NameField label="Creditor" name={edit @name} was_tried={@was_tried}/>
    <AmountField label="Amount owed" text={edit @amount} was_tried={@was_tried}/>
    <RankField rank={edit @rank}/>
    <CompanyField label="Owed by" id={edit @debtor} choices={desk.group.companies}/>
  </Form>
}
