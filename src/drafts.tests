import test_tabs { css }
import server/scenarios { becomes_true, wait }
import ../share/samples { hat_lines, three_sizes }
import ./account { joined, sign_in_by_form, signed_in }
import ./main { play }
import ./scene { designer }
import ./screen { column }

test "a designer saves an unfinished draft, comes back to it and deletes it"
    with scenarios, test_tabs {
  set_time_limit(2m)  // The editor needs a real browser.
  play(() => {
    ina = designer("ina")
    tab = ina.open_tab("/")
    tab.click("Studio")
    tab.type("New pattern's title", "Hap")
    tab.click("Start a draft")
    tab.type("Lines", "Cast on some")
    tab.click("Studio")  // The page asks before leaving, and a test's tab says no.
    tab.click("Save draft")
    tab.click("Studio")
    expect tab.address() == "/studio"

    phone = ina.open_tab("/studio", browser: "phone")
    phone.click("Hap")
    expect phone.value("Lines") == "Cast on some"
    phone.type("Lines", "No good")
    phone.click("Delete")
    phone.click("Delete it")
    expect phone.is_visible("You have no drafts.")
  })
}

test "a save doesn't overwrite one from another device unasked" with scenarios, test_tabs {
  set_time_limit(2m)  // The editor needs a real browser.
  play(() => {
    ina = designer("ina")
    id = ina.send(Server.drafts.add("Hap"))
    (laptop, phone) = (ina.open_tab("/drafts/{id}"), ina.open_tab("/drafts/{id}", browser: "phone"))
    laptop.type("Sizes", "Half")
    phone.type("Sizes", "Full")
    laptop.click("Save draft")
    phone.click("Save draft")
    expect phone.has_text(css("body"), "This changed to “Half” while you were editing")
    expect ina.send(Server.drafts.one(id)).manuscript.sizes == "Half"
  })
}

test "lines that weren't saved are back in the editor after a weekend" with scenarios, test_tabs {
  set_time_limit(2m)  // The editor needs a real browser.
  play(() => {
    ina = designer("ina")
    address = "/drafts/{ina.send(Server.drafts.add("Hat"))}"
    tab = ina.open_tab(address)
    tab.set_allowed(:dialogs, true)
    tab.type("Lines", hat_lines)
    wait(2s)
    tab.close()
    wait(60h)
    expect ina.open_tab(address).value("Lines") == hat_lines
  })
}

type Interruption = reload | link | closed_tab

test "every field of a draft keeps its typing, however she leaves" with scenarios, test_tabs {
  set_time_limit(2m)  // The editor needs a real browser.
  interruption = Interruption.all[each(0..Interruption.all.size)]
  fields = ["Title", "Description", "Yarn, needles and tension", "Sizes", "Lines"]
  play(() => {
    ina = designer("ina")
    address = "/drafts/{ina.send(Server.drafts.add("Hap"))}"
    var tab = ina.open_tab(address)
    tab.set_allowed(:dialogs, true)
    for field in fields { tab.type(field, "Saved") }
    tab.click("Save draft")
    for field in fields { tab.type(field, "New {field}") }
    wait(2s)
    match interruption {
      :reload => tab.reload()
      :link => {
        tab.click("Studio")
        tab.click("Saved")
      }
      :closed_tab => {
        tab.close()
        tab = ina.open_tab(address)
      }
    }

    for field in fields { expect tab.value(field) == "New {field}" }
  })
}

test "unsaved typing isn't shown to the next person at the device, and goes with its draft"
    with scenarios, test_tabs {
  set_time_limit(2m)  // The editor needs a real browser.
  play(() => {
    ina = designer("ina")
    address = "/drafts/{ina.send(Server.drafts.add("Hap"))}"
    tab = ina.open_tab(address)
    tab.set_allowed(:dialogs, true)
    tab.type("Description", "A secret edging")
    wait(2s)
    for name in ["admin", "ina"] {
      tab.visit("/")
      tab.click("Account menu")
      tab.click("Sign out")
      tab.visit(address)
      expect not tab.screen().contains("secret")
      sign_in_by_form(tab, name, "a-password")
      expect tab.screen().contains("secret") == (name == "ina")
    }

    tab.click("Delete")
    tab.click("Delete it")
    tab.visit(address)
    expect not tab.screen().contains("secret")
  })
}

test "typing can still be read if its draft is deleted on another device"
    with scenarios, test_tabs {
  set_time_limit(2m)  // The editor needs a real browser.
  play(() => {
    ina = designer("ina")
    draft = ina.send(Server.drafts.one(ina.send(Server.drafts.add("Hap"))))
    tab = ina.open_tab("/drafts/{draft.id}")
    tab.type("Lines", "Cast on some")
    ina.send(Server.drafts.delete(Seen.of(draft)))
    expect becomes_true(10s, () => tab.has_text(css("h1"), "That draft isn't here."))
    expect tab.is_visible("Cast on some")
  })
}

test "a knitter has no studio" with scenarios, test_tabs {
  play(() => {
    ann = joined("ann")
    expect not ann.open_tab("/").is_visible("Studio")
    expect ann.send(Server.drafts.add("Hap")) fails e and e.kind is :forbidden
  })
}

test "not even an admin can read or change someone else's draft" with scenarios {
  play(() => {
    (ina, admin) = (designer("ina"), signed_in("admin"))
    draft = ina.send(Server.drafts.one(ina.send(Server.drafts.add("Hap"))))
    change = Edit.of(draft.manuscript, draft.manuscript)
    expect admin.send(Server.drafts.list()).is_empty()
    expect admin.send(Server.drafts.one(draft.id)) fails e and e.kind is :not_found
    expect admin.send(Server.drafts.save(draft.id, change)) fails e and e.kind is :not_found
    expect admin.send(Server.drafts.delete(Seen.of(draft))) fails e and e.kind is :not_found
  })
}

test "the preview unfolds each size as she types, or points to a mistake"
    with scenarios, test_tabs {
  set_time_limit(2m)  // The editor needs a real browser.
  play(() => {
    ina = designer("ina")
    tab = ina.open_tab("/drafts/{ina.send(Server.drafts.add("Hat"))}")
    tab.type("Sizes", three_sizes)
    tab.type("Lines", hat_lines)
    expect column(tab, 1) == "1 | 2 | 3 | 4 | 5 | 6 | 7"
    expect column(tab, 2)
      == "Cast on 80. | K2, p2 to end. | Knit. | K2, p2 to end. | Knit. | *K 8, k2tog* to end. | Draw up."
    expect column(tab, 4)
      == "Start | Brim, 1 of 2 | Brim, 1 of 2 | Brim, 2 of 2 | Brim, 2 of 2 | Crown | Crown"
    tab.click("L")
    expect column(tab, 3) == "96 | ".repeat(10) + "88 | 0"

    tab.type("Sizes", "S, M")
    expect tab.is_visible("Line 1: “80 (88, 96)” has 3 numbers for 2 sizes.")
  })
}
