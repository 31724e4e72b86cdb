import ./outline
import ./plans { ShortPlan, group_from }
import ./samples { six_branches }

test "a tint goes by the id while every id is under twelve" (plan: ShortPlan) {
  expect tints_of(group_from(plan)).all((id, tint) => tint == Int(id))
}

test "companies keep their colors when others are moved, added or removed" {
  group = six_branches()
  changed = each(
    outline.with_owner(3, 4, group),
    outline.with_subsidiary("New", none, 2, group),
    outline.without_company(1, group),
  )
  expect tints_of(changed).all((id, tint) => tint == Int(id))
}

test "colors repeat beyond twelve companies, and stop repeating when the group shrinks" {
  var group = six_branches()
  for _ in 9..14 { group = outline.with_subsidiary("New", none, 0, group) }
  expect tints_of(group).values()[11..] == [11, 0, 1]
  group = outline.without_company(7, outline.without_company(5, group))
  expect tints_of(group).values() == [0, 1, 2, 3, 4, 6, 8, 9, 10, 11, 5, 7]
}
