import json
import test_tabs { BrowserTab, css, open_tab }
import ../rules/group { Asset, Company, CompanyId, Group, Loan }
import ../rules/plans

with test_tabs

const style_sheet: [u8] = embed "../../style.css"

// The color that the style sheet gives to each element that matches.
fn colors(tab: BrowserTab, selector: Str) -> List<Text> {
  var found = List<Text>()
  for line in style_sheet.utf8_lossy().lines() {
    (tint, some(color)) = line.cut_text(" \{ --tint: ") else continue
    found.grow_by(tab.count(css(selector + tint)), color)
  }

  found
}

fn open_group(group: Group) -> BrowserTab {
  tab = open_tab("/")
  tab.store(:local, "group", json.encode(group))
  tab
}

test "nine companies have nine colors" {
  expect Set.of(colors(open_group(plans.six_branches()), ".company")).size == 9
}

// Companies that have come and gone leave gaps between the ids, and a file can have any.
type Ids = List<u8> where 1 <= it.size <= 12

test "no two of up to twelve companies share a color, and each has the same one everywhere" (
  ids: Ids,
) {
  set_time_limit(120s)
  var companies = List<Company>()
  for wanted in ids {
    var id = CompanyId(wanted)
    while companies.any(company => company.id == id) { id += 12 }
    assets: List<Asset> = [Asset { name: "Cash", value: 100 }]
    companies.push(Company {
      id,
      name: "Firm {id}",
      depth: min(companies.size, 1),
      assets,
      guarantee: :secured,
    })
  }

  tab = open_group(Group {
    companies,
    loan: Loan { amount: 2000, rank: :secured, borrower: companies[0].id },
  })

  for part in [".company", ".layer", ".payer", ".borrowers button"] {
    expect Set.of(colors(tab, part)).size == ids.size
  }

  for at, company in companies {
    color = colors(tab, "#company-{company.id}")
    for part in [".layer", ".payer", ".borrowers button"] {
      expect colors(tab, "{part}:nth-of-type({at + 1})") == color
    }
  }
}
