import test_tabs { BrowserTab, css, open_tab }
import ../helpers { open_group }
import ../rules/group { Asset, Company, CompanyId, Group, Loan }
import ../rules/samples { six_branches }

with test_tabs

const style_sheet: [u8] = embed "../../style.css"

// The color that the style sheet gives to an element.
fn color_of(tab: BrowserTab, selector: Str) -> Text {
  classes = tab.attribute(css(selector), "class") else ""
  tint = classes.split(' ').list().first_where(name => name.starts_with("tint-"))
    else panic("it has no tint")
  rule = style_sheet.utf8_lossy().cut_text(".{tint} \{").1 else panic("{tint} has no color")
  rule.cut('}').0
}

fn card_colors(tab: BrowserTab, companies: [Company]) -> List<Text> {
  companies.map(company => color_of(tab, "#company-{company.id}"))
}

test "nine companies have nine colors" {
  group = six_branches()
  expect Set.of(card_colors(open_group(group), group.companies)).size == 9
}

// Companies that have come and gone leave gaps between the ids, and a file can have any.
type Ids = List<u8> where 1 <= it.size <= 12

test "no two of up to twelve companies share a color, and each has the same one everywhere" (
  ids: Ids,
) {
  set_time_limit(120s)
  var companies = List<Company>()
  for wanted in ids {
    var id = CompanyId(wanted)
    while companies.any(company => company.id == id) { id += 12 }
    assets: List<Asset> = [Asset { name: "Cash", value: 100 }]
    companies.push(Company {
      id,
      name: "Firm {id}",
      depth: min(companies.size, 1),
      assets,
      guarantee: :secured,
    })
  }

  tab = open_group(Group {
    companies,
    loan: Loan { amount: 2000, rank: :secured, borrower: companies[0].id },
  })

  colors = card_colors(tab, companies)
  expect Set.of(colors).size == ids.size
  for at, color in colors {
    for part in [".layer", ".payer", ".borrowers button"] {
      expect color_of(tab, "{part}:nth-of-type({at + 1})") == color
    }
  }
}
