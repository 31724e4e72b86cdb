// What the edits in pieces.stet, outline.stet and guarantees.stet have in common. Each takes the
// group last and gives a new one, and first claims one of these about what it leaves alone.

import ./group { Company, CompanyId, Group, Loan }

// Whether the costs are as they were, and so is the loan, but that it's now to `borrower`.
pub spec fn keeps_terms(after: Group, before: Group, borrower: CompanyId) -> Bool {
  after.cost_percent == before.cost_percent and after.loan == Loan { ..before.loan, borrower }
}

// Whether all is as it was but for this one company, which is still in its place.
pub spec fn changes_only(id: CompanyId, after: Group, before: Group) -> Bool {
  keeps_terms(after, before, before.loan.borrower)
    and after.companies.size == before.companies.size
    and every i, company in before.companies {
      if company.id == id { after.companies[i].id == id } else { after.companies[i] == company }
    }
}

// Puts a company in the place of the one that has its id.
pub fn with_company(take changed: Company, group: Group) -> Group {
  claim changes_only(changed.id, result, group) and result.company(changed.id) == changed

  var companies = group.companies
  at = group.position_of(changed.id)
  companies[at] = changed
  Group { ..group, companies }
}
