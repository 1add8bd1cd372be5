import calls { ExportCall }
import server/scenarios { TestClient, anonymous }
import ./account { joined, signed_in }
import ./corrections { correct, large, medium, rib, small }
import ./drafts { designer }
import ./main { play }
import ./patterns { publish_hat }

// Ina has published the hat, and Ann is knitting it in size M.
pub data Scene { ina: TestClient, ann: TestClient, hat: Text, project: Text }

pub fn ann_has_knitted(rows_done: Int) -> Scene {
  (ina, ann) = (designer("ina"), joined("ann"))
  hat = publish_hat(ina)
  Scene { ina, ann, hat, project: cast_on(ann, hat, medium, rows_done) }
}

pub fn cast_on(knitter: TestClient, pattern: Str, size: Int, rows_done: Int) -> Text {
  id = knitter.send(Server.projects.start(pattern, size))
  knitter.send(moving(knitter, id, rows_done))
  id
}

// The call that moves a project from where it is now, knitting from the latest text.
pub fn moving(knitter: TestClient, id: Str, rows_done: Int) -> ExportCall<()> {
  shown = knitter.send(Server.projects.one(id))
  Server.projects.move_to(Seen.of(shown.position), rows_done, shown.guide.fixes.size)
}

pub fn Scene.shown(self) -> OpenProject { @ann.send(Server.projects.one(@project)) }

test "a correction for other sizes changes nothing that a project is sent" with scenarios {
  play(() => {
    scene = ann_has_knitted(5)
    before = scene.shown()
    correct(scene.ina, scene.hat, rib, [small, large], "K1, p1 to end.")
    expect scene.shown() == before
    correct(scene.ina, scene.hat, rib, [small, medium, large], "K3 (2, 3), p2 to end.")
    expect scene.shown() == before
  })
}

test "a size, a row or an edition that doesn't exist is refused" with scenarios {
  play(() => {
    scene = ann_has_knitted(9)
    (ann, seen) = (scene.ann, Seen.of(scene.shown().position))
    for (size, row, edition) in [(-1, -1, -1), (3, 10, 1)] {
      expect ann.send(Server.projects.start(scene.hat, size)) fails e
        and e.message == "Choose one of this pattern's sizes."
      expect ann.send(Server.projects.move_to(seen, row, 0)) fails e
        and e.message == "Enter a row from 0 to 9."
      expect ann.send(Server.projects.move_to(seen, 9, edition)) fails e and e.kind is :invalid
    }

    expect ann.send(Server.projects.start("kep", 0)) fails e and e.kind is :not_found
  })
}

test "nobody else can read or change a project, whatever their role" with scenarios {
  play(() => {
    scene = ann_has_knitted(5)
    seen = Seen.of(scene.shown().position)
    expect anonymous().send(Server.projects.one(scene.project)) fails e and e.kind is :signed_out
    for other in [joined("bo"), scene.ina, signed_in("admin")] {
      expect other.send(Server.projects.one(scene.project)) fails e and e.kind is :not_found
      expect other.send(Server.projects.move_to(seen, 0, 0)) fails e and e.kind is :not_found
    }
  })
}

test "a knitter has up to 100 projects" with scenarios {
  play(() => {
    scene = ann_has_knitted(0)
    starting = Server.projects.start(scene.hat, small)
    for _ in 0..99 { _ = scene.ann.send(starting) }
    expect scene.ann.send(starting) fails e and e.message.starts_with("You have 100 projects.")
    _ = scene.ina.send(starting)
  })
}
