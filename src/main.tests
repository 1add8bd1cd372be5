// Scenes run the real main on a simulated network, disk and clock.
import calls { Seen }
import tasks
import test_tabs { css }
import server/scenarios
import server/scenarios { anonymous, kill, start, wait }
import ../share/samples { knit, medium, rib, the_hat }
import ./projects
import ./scene { ann_knits, moving }
import ./screen { counter }

// Starts the server and runs a scene.
pub fn play(scene: fn()) { play_on(main, scene) }

// The same, with another main. These settings give it its first admin and a simulated mail relay.
pub fn play_on(server: concurrent fn() -> u8, scene: fn()) {
  settings: [Str] = [
    "ADMIN_EMAIL=admin@example.com",
    "ADMIN_PASSWORD=a-password",
    "SMTP={scenarios.mail_relay_address("smtp")}",
    "MAIL_FROM=app@example.com",
    "SITE_URL=https://app.example",
  ]

  scenarios.run(server, settings: settings, scene)
}

pub fn serve() -> u8 { main() }

test "the server starts with no settings and no data" with scenarios {
  scenarios.run(main, () => { expect anonymous().get("/healthz").status() == 200 })
}

// ## Between people and devices

test "of three devices that finish the same row at once, one is counted" with scenarios {
  play(() => {
    scene = ann_knits(the_hat, 3)
    finishing = moving(scene.ann, scene.project, 4)
    replies = simulate(only: [], () => tasks.map_index(3, _ => scene.ann.post_call(finishing)))
    expect replies.count(reply => reply.status() == 200) == 1
    expect scene.shown().knitted.size == 4
  })
}

test "a row that's finished as its correction is posted is wrong, whichever arrives first"
    with scenarios {
  play(() => {
    scene = ann_knits(the_hat, 1)
    finishing = moving(scene.ann, scene.project, 2)
    posting = scene.pattern.correcting(rib, [medium], "K1, p1 to end.")
    _ = simulate(only: [], () => tasks.map_index(2, i => {
      if i == 0 { scene.ann.post_call(finishing) } else { scene.ina.post_call(posting) }
    }))

    expect scene.rows_to_undo() == 1
  })
}

test "a line that's left in as it's corrected again is asked about, whichever arrives first"
    with scenarios {
  play(() => {
    scene = ann_knits(the_hat, 5)
    scene.pattern.correct(rib, [medium], "K1, p1 to end.")
    leaving = Server.projects.set_left_in(Seen.of(scene.shown().position), 0, true)
    posting = scene.pattern.correcting(rib, [medium], "K3, p1 to end.")
    replies = simulate(only: [], () => tasks.map_index(2, i => {
      if i == 0 { scene.ann.post_call(leaving) } else { scene.ina.post_call(posting) }
    }))

    expect replies[1].status() == 200 and scene.rows_to_undo() == 4

    // The choice was saved just if she was told so.
    scene.pattern.correct(rib, [medium], "K1, p1 to end.")
    expect scene.rows_to_undo() == if replies[0].status() == 200 { 0 } else { 4 }
  })
}

test "a late request is refused, even if the knitter is back at the same row" with scenarios {
  play(() => {
    scene = ann_knits(the_hat, 5)
    late = moving(scene.ann, scene.project, 1)
    for row in [1, 5] { scene.ann.send(moving(scene.ann, scene.project, row)) }
    expect scene.ann.send(late) fails e and e.code == "changed_elsewhere"
  })
}

test "a screen that has been overtaken says so, and shows the saved row" with scenarios, test_tabs {
  play(() => {
    scene = ann_knits(the_hat, 1)
    tab = scene.open()
    tab.set_network(:late_request(2s))
    tab.click("Row 2 done")
    scene.ann.send(moving(scene.ann, scene.project, 6))
    wait(6s)
    expect tab.has_text(css("body"), "Your row was changed on another screen.")
    expect counter(tab).starts_with("Row 7 of 9")
  })
}

test "a row is counted once, whatever the network does" with scenarios, test_tabs {
  play(() => {
    tab = ann_knits(the_hat, 1).open()
    tab.set_network(each(:lost_request(1), :lost_reply(1), :repeat(5s)))
    tab.click("Row 2 done")
    wait(45s)
    expect counter(tab).starts_with("Row 3 of 9") and not tab.screen().contains("another screen")
  })
}

test "a correction is posted once, even if the server crashes or its disk fails" with scenarios {
  play(() => {
    scene = ann_knits(the_hat, 5)
    posting = scene.pattern.correcting(rib, [medium], "K1, p1 to end.")
    same_call = scene.ina.with_header("idempotency-key", "rib")
    _ = simulate(() => same_call.post_call(posting))
    same_call.send(posting)
    expect scene.shown().guide.fixes.size == 1 and scene.rows_to_undo() == 4
  })
}

test "a restart keeps which text each row was knitted from" with scenarios {
  play(() => {
    scene = ann_knits(the_hat, 1)
    scene.pattern.correct(rib, [medium], "K1, p1 to end.")
    scene.ann.send(moving(scene.ann, scene.project, 6))
    scene.pattern.correct(knit, [medium], "Purl.")
    before = scene.shown()
    kill()
    wait(72h)
    start([])
    expect scene.shown() == before and scene.rows_to_undo() == 4
  })
}
