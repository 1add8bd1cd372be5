import calls { Edit, Seen }
import server/access_test { Customer }
import server/scenarios { TestClient, anonymous }
import server/two_worlds
import ../share/details { Notes }
import ../share/samples { medium, rib, small, the_hat }
import ./account { joined, signed_in }
import ./drafts
import ./main { play }
import ./people { invited }
import ./projects
import ./scene { cast_on, moving, publish }

// This fails if a user can see or change what's another's, or use what's only for designers. It
// finds each export by itself, so only what's meant to be shared is listed.
test "each route keeps users apart" with scenarios {
  set_time_limit(5m)
  access_test.run(play, set_up_users, [
    :shared("/_calls/account/join"),
    :shared("/_calls/reset/*"),
    :shared("/_calls/patterns/list"),
    :shared("/_calls/patterns/one"),
    :shared_input("POST /_calls/projects/start", "pattern_id"),
  ])
}

// The test above lets a `:shared` route send anything. These play a scene twice, changing only a
// secret, and fail if any route then sends an outsider something different. Each has someone accept
// an invitation, which shows it how to call reset/set_password.
test "nobody else can tell which pattern, size or row a knitter is on" with scenarios {
  set_time_limit(5m)
  two_worlds.run(play, worlds => {
    (admin, ann, bo) = (signed_in("admin"), joined("ann"), invited("bo").0)
    (hat, other_hat) = (publish(admin, the_hat), publish(admin, the_hat))
    _ = cast_on(bo, hat, small, 2)
    _ = worlds.secretly_either(
      owner: ann,
      outsiders: [bo, admin, anonymous()],
      () => ann.post_call(moving(ann, cast_on(ann, hat, small, 1), 6)),
      () => ann.post_call(moving(ann, cast_on(ann, other_hat, medium, 0), 1)),
    )
    hat.correct(rib, [small], "K1, p1 to end.")
    for outsider in [bo, admin] { leave_in(outsider, cast_on(outsider, hat, small, 3)) }
  })
}

test "nobody else can tell that a knitter has started a pattern" with scenarios {
  set_time_limit(5m)
  two_worlds.run(play, worlds => {
    (admin, ann) = (signed_in("admin"), invited("ann").0)
    hat = publish(admin, the_hat)
    _ = worlds.secretly(
      owner: ann,
      outsiders: [admin],
      () => ann.post_call(Server.projects.start(hat.id, small)),
    )
    hat.correct(rib, [small], "K1, p1 to end.")
    leave_in(admin, cast_on(admin, hat, small, 3))
    for is_retired in [true, false] { hat.set_retired(is_retired) }
  })
}

test "nobody else can tell what a knitter has noted, or left in" with scenarios {
  set_time_limit(5m)
  is_note = each(true, false)
  two_worlds.run(play, worlds => {
    (admin, ann) = (signed_in("admin"), invited("ann").0)
    hat = publish(admin, the_hat)
    project = cast_on(ann, hat, small, 3)
    hat.correct(rib, [small], "K1, p1 to end.")
    seen = Seen.of(ann.send(Server.projects.one(project)).position)
    noting = Server.projects.save_notes(project, Edit.of(Notes {}, Notes { label: "For Magnie" }))
    _ = worlds.secretly(owner: ann, outsiders: [admin], () => {
      if is_note {
        ann.post_call(noting)
      } else {
        ann.post_call(Server.projects.set_left_in(seen, 0, true))
      }
    })

    leave_in(admin, cast_on(admin, hat, small, 3))
    hat.correct(rib, [small], "K3, p1 to end.")
  })
}

test "nobody else can tell what a designer is drafting" with scenarios {
  set_time_limit(5m)
  two_worlds.run(play, worlds => {
    ((ina, _), admin) = (invited("ina", :designer), signed_in("admin"))
    _ = worlds.secretly_either(
      owner: ina,
      outsiders: [admin, anonymous()],
      () => ina.post_call(Server.drafts.add("Hap")),
      () => ina.post_call(Server.drafts.add("Kep")),
    )
    _ = publish(admin, the_hat)
  })
}

test "only staff can tell what a member's email address is" with scenarios {
  set_time_limit(5m)
  two_worlds.run(play, worlds => {
    (admin, (bo, _)) = (signed_in("admin"), invited("bo"))
    _ = worlds.secretly_either(
      owner: admin,
      outsiders: [bo, anonymous()],
      () => admin.post_call(Server.people.invite("Ann", "ann@example.com", :knitter)),
      () => admin.post_call(Server.people.invite("Ann", "amy@example.com", :knitter)),
    )
  })
}

// List what a lower role may use after `except`, so that a route that's added later is refused too.
const only_for_admins = """
  /_calls/people/* except /_calls/people/list /_calls/people/invite /_calls/people/withdraw
  /_calls/people/set_disabled
  """

// This is called for each of two users, on one server. If the test can't make an export work, it
// prints a line to add here, and a release waits for that.
fn set_up_users(name: Str) -> Customer {
  (user, signed_out, admin) = (joined(name), joined("old-{name}"), signed_in("admin"))
  expect signed_out.post("/_calls/sign_out", "").status() == 204
  ((clerk, _), (leaver, leaver_id)) =
    (invited("clerk-{name}", :designer), invited("left-{name}", :designer))
  hat = publish(admin, the_hat)
  hat.correct(rib, [small, medium], "K1, p1 to end.")
  leave_in(user, cast_on(user, hat, small, 3))
  Customer {
    people: [user],
    staff: [copy admin, copy clerk],  // They may see every user's data.
    staff_only: [
      "/_calls/people/*", "/_calls/drafts/*", "/_calls/corrections/*",
      "/_calls/patterns/save_details", "/_calls/patterns/set_retired",
    ],
    refused: [(signed_out, "/_calls/account/my_name"), (clerk, only_for_admins)],
    leavers: [(leaver, admin.new_call(Server.people.set_disabled(leaver_id, true)))],
  }
}

fn leave_in(knitter: TestClient, project: Str) {
  position = knitter.send(Server.projects.one(project)).position
  knitter.send(Server.projects.set_left_in(Seen.of(position), 0, true))
}
