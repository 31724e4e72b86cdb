// The forms for a company, and for a new subsidiary.

import widgets/toasts
import ../desk
import ../editor
import ../rules/group { Company, CompanyId, Name }
import ../rules/guarantees
import ../rules/outline
import ../rules/waterfall { Rank }
import ./fields { CompanyField, Form, NameField, RankOptions }

pub view SubsidiaryForm(parent: CompanyId) {
  var name = ""
  var owner = parent
  var guarantee: Rank? = none
  var was_tried = false

  fn save() {
    editor.save(
      outline.with_subsidiary(Name.of(@name.trim()) else return, @guarantee, @owner, desk.group)
    )
  }

  <Form title="Add a subsidiary" was_tried={edit @was_tried} can_remove={false} on.save={save()}>
    <NameField label="Company" name={edit @name} was_tried={@was_tried}/>
    <CompanyField label="Owned by" id={edit @owner} choices={desk.group.companies}/>
    <GuaranteeField guarantee={edit @guarantee}/>
  </Form>
}

pub view CompanyForm(company: Company) {
  var name: Text = company.name
  var owner =
    desk.group.companies[desk.group.owner_of(desk.group.position_of(company.id)) else 0].id
  var guarantee = company.guarantee
  var was_tried = false
  live is_top = company.depth == 0

  fn save() {
    renamed = outline.with_name(company.id, Name.of(@name.trim()) else return, desk.group)
    changed = guarantees.with_guarantee(company.id, @guarantee, renamed)
    editor.save(if @is_top { changed } else { outline.with_owner(company.id, @owner, changed) })
  }

  fn remove() {
    was_borrower = desk.group.loan.borrower == company.id
    editor.save(outline.without_company(company.id, desk.group))
    if was_borrower {
      toasts.show("The loan has moved up to {desk.group.company(desk.group.loan.borrower).name}.")
    }
  }

  <Form
    title="Change the company"
    was_tried={edit @was_tried}
    can_remove={not @is_top}
    on.save={save()}
    on.remove={remove()}
  >
    <NameField label="Company" name={edit @name} was_tried={@was_tried}/>
    if not @is_top {
      <CompanyField
        label="Owned by"
        id={edit @owner}
        choices={outline.possible_owners(company.id, desk.group)}
      />
    }
    if company.id != desk.group.loan.borrower { <GuaranteeField guarantee={edit @guarantee}/> }
    if not @is_top {
      <small class="muted">
        "Removing a company takes its assets and debts with it. Its owner takes over its subsidiaries."
      </small>
    }
  </Form>
}

view GuaranteeField(edit guarantee: Rank?) {
  <label>
    "Guarantees the bank's loan, ranking as"
    <select aria-label="Guarantee's rank" value={edit @guarantee}>
      <option value="">"No guarantee"</option>
      <RankOptions/>
    </select>
  </label>
}
