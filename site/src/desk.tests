import test_tabs { css, open_tab, wait }
import ./helpers { bank_total, change, hold_over }

with test_tabs

test "changes are undone and redone one at a time" {
  tab = open_tab("/")
  tab.click("Lend to Marlow Holdings, for 60%")
  expect tab.is_disabled("Undo") and tab.is_disabled("Redo")
  tab.click("Lend to Marlow Property, for 27%")
  tab.click("Dairy guarantees the loan")
  tab.click("Undo")
  expect tab.is_visible("$16m of $60m") and not tab.is_checked("Dairy guarantees the loan")
  tab.press("control+z")
  expect tab.is_visible("$36m of $60m") and tab.is_disabled("Undo")
  tab.press("control+shift+z")
  tab.click("Redo")
  expect tab.is_visible("$39.7m of $60m") and tab.is_disabled("Redo")
}

test "Undo goes back just 200 changes" {
  set_time_limit(180s)
  tab = open_tab("/")
  for _ in 0..201 { tab.click("Dairy guarantees the loan") }
  for _ in 0..200 {
    expect tab.is_enabled("Undo")
    tab.click("Undo")
  }

  expect tab.is_disabled("Undo") and tab.is_checked("Dairy guarantees the loan")
  expect bank_total(tab) == "$59,684,210.52"
}

test "the group and the discount outlast a reload" {
  tab = open_tab("/")
  tab.click("Lend to Marlow Property, for 27%")
  tab.type("Sale discount", "10")
  tab.reload()
  expect tab.is_visible("$28m of $60m")
}

test "what's undone or redone stays so after a reload" {
  tab = open_tab("/")
  tab.click("Lend to Marlow Property, for 27%")
  tab.click("Undo")
  is_redone = each(false, true)
  if is_redone { tab.click("Redo") }
  tab.reload()
  expect tab.is_visible(if is_redone { "$16m of $60m" } else { "$36m of $60m" })
}

test "a saved group that's damaged gives way to the example, and the page says so" {
  tab = open_tab("/")
  tab.click("Lend to Marlow Property, for 27%")
  tab.store(
    :local,
    "group",
    (tab.stored(:local, "group") else "").replace(`"borrower":4`, `"borrower":9`),
  )
  tab.reload()
  expect tab.is_visible("$36m of $60m")
  expect tab.texts(css(".unreadable"))
    == ["The group that was saved in this browser can't be read, so this is an example."]
}

test "whatever work is saved, the page says so when it can't be read" {
  tab = open_tab("/")
  tab.click("Lend to Dairy, for 39%")
  helpers.start_from(tab, "The trapdoor")
  expect tab.stored_keys(:local).size >= 2
  for key in tab.stored_keys(:local) {
    sound = tab.stored(:local, key) else panic("it's listed")
    for damaged in ["", sound[..sound.size / 2], sound.replace("unsecured", "mezzanine")] {
      tab.store(:local, key, damaged)
      expect tab.count(css(".unreadable")) == 1
      tab.reload()
      expect tab.count(css(".unreadable")) == 1
      tab.store(:local, key, sound)
      expect tab.count(css(".unreadable")) == 0
    }
  }
}

test "the page works when nothing can be saved" {
  tab = open_tab("/")
  tab.set_storage_full(true)
  tab.click("Lend to Marlow Property, for 27%")
  tab.type("Sale discount", "10")
  expect tab.is_visible("$28m of $60m")
}

test "another tab's change closes a form that it may have outdated, and can't be undone here" {
  (first, second) = (open_tab("/"), open_tab("/"))
  first.click("Dairy guarantees the loan")
  first.click(css(".chip", showing: "Shops"))
  second.click("Change Bakeries")
  second.click("Remove")
  wait(1s)
  expect first.count(css("dialog")) == 0 and first.count(css(".company")) == 4
  expect first.is_visible("The group was changed in another tab.")
  expect first.is_disabled("Undo") and second.is_checked("Dairy guarantees the loan")
}

test "undoing in the middle of a drag lets go of the piece" {
  tab = open_tab("/")
  change(tab, "Brands", [("Held by", "Marlow Holdings")])
  hold_over(tab, "Brands", 4)
  expect tab.count(css(".held")) == 1
  tab.press("control+z")
  tab.pointer_up()
  expect tab.count(css(".held, dialog")) == 0
    and tab.texts(css("#company-1 .asset .name")) == ["Brands"]
}

test "undoing a start from an example doesn't compare the two groups" {
  tab = open_tab("/")
  tab.click("Lend to Dairy, for 39%")
  helpers.start_from(tab, "The trapdoor")
  tab.click("Undo")
  expect tab.texts(css(".headline p")) == ["$23.7m of $60m", "with everything as it stands"]
}
