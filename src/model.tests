// Plays the model in share/model.tests against the real server, with a knitter in each size.
import calls { Seen }
import server/scenarios { kill, start, TestClient }
import ../share/board
import ../share/model { DrawnPattern, Event, Knitter, refusal_of, Screen, screen_of }
import ../share/work { Work }
import ./account { joined }
import ./main { play }
import ./projects { OpenProject }
import ./scene { designer, publish }

type Events = List<Event> where 8 <= it.size <= 24

data Player { client: TestClient, project: Text, model: Knitter }

fn Player.shown(self) -> OpenProject { @client.send(Server.projects.one(@project)) }

fn Player.check(self, expected: Screen) {
  shown = @shown()
  expect screen_of(Work(shown.guide, shown.knitted)) == expected
  expect @client.send(Server.projects.list()) is [listed]
    and (listed.row_count, listed.rows_done) == (expected.page.size, @model.fabric.size)
    and listed.rows_to_undo == expected.to_undo
    and listed.corrections_ahead == expected.cards.count(card => {
      card.standing is :ahead | :left_in and card.rows.any(row => row >= @model.fabric.size)
    })
}

test "the server tells each knitter what the model does" (drawn: DrawnPattern, events: Events)
    with scenarios {
  set_time_limit(2m)
  pattern = drawn.within_limits()
  play(() => {
    ina = designer("ina")
    swatch = publish(ina, pattern.manuscript())
    var players = List.filled_by(pattern.size_count(), size => {
      client = joined("knitter{size}")
      project = client.send(Server.projects.start(swatch.id, size))
      Player { client, project, model: Knitter(pattern, size) }
    })

    for event in events {
      match event {
        :correct(line, ticked, stitch, is_rewording) => {
          (place, proposal) = (pattern.place(line), pattern.proposal(ticked, stitch))
          posting =
            swatch.correcting(place, proposal.sizes, proposal.text, proposal.stitches, is_rewording)
          models = players.map(player => player.model)
          if refusal_of(models, proposal.sizes, place, stitch, is_rewording) is some(words) {
            expect ina.send(posting) fails e and e.message.contains(words)
            continue
          }

          told =
            proposal.sizes.map(size => players[size].model.correct(place, stitch, is_rewording))
          if told.has(true) {
            ina.send(posting)
          } else {
            expect ina.send(posting) fails e
              and e.message.starts_with("That wouldn't change the line")
          }
        }
        :move(pick, row, printings_ago) => {
          edit player = players[Int(pick) % players.size]
          (rows_done, edition) = player.model.move(row, printings_ago)
          seen = Seen.of(player.shown().position)
          player.client.send(Server.projects.move_to(seen, rows_done, edition))
        }
        :choose(pick, card, is_left_in) => {
          edit player = players[Int(pick) % players.size]
          shown = player.shown()
          notices = board.notices(Work(shown.guide, shown.knitted))
          if notices.is_empty() { continue }
          (notice, seen) = (notices[Int(card) % notices.size], Seen.of(shown.position))
          player.model.choose(notice.fix.place, is_left_in)
          player.client.send(Server.projects.set_left_in(seen, notice.fix_index, is_left_in))
        }
      }

      for player in players { player.check(player.model.expected(pattern)) }
    }

    kill()
    start([])
    for player in players { player.check(player.model.expected(pattern)) }
  })
}
