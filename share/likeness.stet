// Which of a line's texts are the same knitting, going by its designer's rewordings.
import ./guide { Fix, Guide, Place, Wording }

// Each text that a line has had, oldest first, with a number that the same knitting shares.
pub data Likeness { groups: Map<Wording, Int>, latest: Wording, changes: Int }

// Only the lines that have been reworded are here.
pub fn of_lines(guide: Guide) -> Map<Place, Likeness> {
  var lines = Map<Place, Likeness>()
  for fix in guide.fixes {
    if fix.is_rewording and not lines.has(fix.place) {
      lines[fix.place] = of_line(guide, fix.place)
    }
  }

  lines
}

fn of_line(guide: Guide, place: Place) -> Likeness {
  Likeness(guide.blocks[place.block].lines[place.line], guide.fixes.filter(it => it.place == place))
}

fn Likeness.new(published: Wording, fixes: [Fix]) -> Likeness {
  var likeness = Likeness { groups: Map(), latest: published, changes: 0 }
  likeness.groups[published] = 0
  for fix in fixes { likeness.add(fix) }

  likeness
}

fn Likeness.add(edit self, fix: Fix) {
  @changes += 1
  was = @groups[@latest]
  now = @groups.get_or_insert(fix.wording, @changes)
  if fix.is_rewording {
    for _, edit group in @groups {
      if group == now { group = was }
    }
  } else if now == was {
    // She now says that these two differ, so their group parts just after the older one.
    var is_newer = false
    for text, edit group in @groups {
      if is_newer and group == was { group = @changes }
      if text == @latest or text == fix.wording { is_newer = true }
    }
  }

  @latest = fix.wording
}

pub fn Likeness.joins(self, a: Wording, b: Wording) -> Bool {
  a.count == b.count and @groups.get(a) is some(group) and @groups.get(b) == group
}
