import calls
import test_tabs { css }
import server/scenarios
import ../share/samples { first_row, knit, large, medium, rib, small, the_hat, the_sleeve, top }
import ./account { joined, signed_in }
import ./main { play }
import ./patterns
import ./people { invited }
import ./projects
import ./scene { ann_knits, cast_on, designer, moving, publish }

test "only its designer corrects a pattern, and only while she is one" with scenarios {
  play(() => {
    ((ina, ina_id), admin) = (invited("ina", :designer), signed_in("admin"))
    hat = publish(ina, the_hat)
    hat.correct(rib, [small], "K1, p1 to end.")
    admin.send(Server.people.set_role(ina_id, :knitter))
    for other in [joined("ann"), designer("bo"), admin, copy ina] {
      expect not other.send(Server.patterns.one(hat.id)).may_change
      expect hat.as_user(other).correct(rib, [small], "Purl.") fails e
        and e.message == "Only its designer can change this pattern."
    }

    expect hat.sheet().corrections.size == 1
  })
}

test "a disabled designer's pattern can be knitted, but not even an admin can change it"
    with scenarios {
  play(() => {
    ((ina, ina_id), ann, admin) = (invited("ina", :designer), joined("ann"), signed_in("admin"))
    sleeve = publish(ina, the_sleeve)
    project = cast_on(ann, sleeve, medium, 9)
    admin.send(Server.people.set_disabled(ina_id, true))
    ann.send(moving(ann, project, 10))
    expect ann.send(Server.projects.one(project)).knitted.size == 10
    _ = cast_on(joined("bo"), sleeve, small, 0)

    refusal = "Only its designer can change this pattern."
    expect sleeve.as_user(admin).correct(top, [medium], "Decrease.") fails e
      and e.message == refusal
    expect sleeve.as_user(admin).set_retired(true) fails e and e.message == refusal
  })
}

test "a correction that changes nothing, or can't be read, is refused" with scenarios {
  play(() => {
    ina = designer("ina")
    hat = publish(ina, the_hat)
    for place in [knit, Place { block: 9, line: -1 }] {
      expect hat.correct(place, [small, large], " Knit. ", "80 (88, 96)") fails e
        and e.message == "That wouldn't change the line in any size that you've ticked."
    }

    expect hat.correct(knit, [], "Purl.") fails e and e.message == "Tick at least one size."
    expect hat.correct(knit, [small], " ") fails e and e.message.starts_with("Write an instruction")
  })
}

test "more spaces aren't a correction, but adding one or taking the only one away is"
    with scenarios {
  play(() => {
    scene = ann_knits(the_sleeve, 9)
    expect scene.pattern.correct(first_row, [medium], "Cast  on.") fails e
      and e.message.starts_with("That wouldn't change the line")
    for (text, to_undo) in [("Caston.", 9), ("Cast on.", 0), ("Cast on .", 9)] {
      scene.pattern.correct(first_row, [medium], text)
      expect scene.rows_to_undo() == to_undo
    }
  })
}

test "a screen that's out of date can't correct over a newer correction" with scenarios {
  play(() => {
    ina = designer("ina")
    hat = publish(ina, the_hat)
    same_line = hat.correcting(rib, [small, medium], "K3, p1 to end.")
    other_line = hat.correcting(knit, [medium], "Purl.")
    hat.correct(rib, [medium], "K1, p1 to end.")
    expect ina.send(same_line) fails e and e.message.contains("corrected since you opened it")
    ina.send(other_line)
  })
}

// ## The pattern's log

test "the pattern's log has each correction's sizes and what it replaced"
    with scenarios, test_tabs {
  play(() => {
    ina = designer("ina")
    hat = publish(ina, the_hat)
    hat.correct(knit, [small, medium, large], "Purl.")
    hat.correct(knit, [large], "Slip.")
    tab = joined("ann").open_tab("/patterns/{hat.id}?show=corrections")
    expect tab.texts(css(".correction h3")) == ["Brim, line 2", "Brim, line 2"]
    expect tab.texts(css(".correction .badge")) == ["Only L", "All sizes"]
    expect tab.texts(css("del")) == ["Purl", "Knit"] and tab.texts(css("ins")) == ["Slip", "Purl"]
    expect tab.texts(css(".reason"))[0] == "“My slip.” Posted Mar 1, 2027"
  })
}
