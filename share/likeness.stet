// Which of a line's texts are the same knitting, going by its designer's rewordings.
import ./guide { Fix, Guide, Place, Wording }

// Each text that a line has had, oldest first, with a number that the same knitting shares.
pub type Likeness { groups: Map<Wording, Size>, pub readonly latest: Wording }
  claim @groups.has(@latest)

// Only the lines that have been reworded are here.
pub fn of_lines(guide: Guide) -> Map<Place, Likeness> {
  claim are_for(guide, result)

  var lines = Map<Place, Likeness>()
  for index, fix in guide.fixes {
    invariant every place: Place { lines.has(place) == is_reworded(guide.fixes[..index], place) }

    if fix.is_rewording and not lines.has(fix.place) {
      published = guide.blocks[fix.place.block].lines[fix.place.line]
      lines[fix.place] = of_line(guide.fixes, fix.place, published)
    }
  }

  lines
}

pub spec fn are_for(guide: Guide, lines: Map<Place, Likeness>) -> Bool {
  (every place: Place { lines.has(place) == is_reworded(guide.fixes, place) })
    and every place, line in lines {
      guide.blocks.get(place.block) is some(block)
        and block.lines.get(place.line) is some(published)
        and identical(line, of_line(guide.fixes, place, published))
    }
}

pub spec fn is_reworded(fixes: [Fix], place: Place) -> Bool {
  any fix in fixes { fix.place == place and fix.is_rewording }
}

pub fn of_line(fixes: [Fix], place: Place, published: Wording) -> Likeness {
  claim result.latest == (fixes.last_where(fix => fix.place == place)?.wording else published)

  Likeness(published, fixes.filter(fix => fix.place == place))
}

fn Likeness.new(published: Wording, fixes: [Fix]) -> Likeness {
  claim terminates
  claim result.latest == (fixes.last()?.wording else published)
  claim every _, group in result.groups { group <= fixes.size }

  last = fixes.last()
    else return Likeness { groups: Map.of_pairs([(published, 0)]), latest: published }

  // allow(deep-input): a pattern has at most 500 corrections.
  Likeness(published, fixes[..fixes.size - 1]).after(last, fixes.size)
}

// `unused` is the number for a new group, if this fix needs one.
fn Likeness.after(take self, fix: Fix, unused: Size) -> Likeness {
  proved require every _, group in @groups { group < unused }

  claim result.latest == fix.wording
  claim every _, group in result.groups { group <= unused }
  claim result.follows(old self, fix)

  was = @groups[@latest]
  now = @groups.get_or_insert(fix.wording, unused)
  if fix.is_rewording {
    for _, edit group in @groups {
      if group == now { group = was }
    }
  } else if now == was {
    // She now says that these two differ, so their group parts just after the older one.
    var is_newer = false
    for text, edit group in @groups {
      invariant is_newer == not (_rest.has(@latest) and _rest.has(fix.wording))
      invariant if _rest.has(@latest) or _rest.has(fix.wording) or @latest == fix.wording {
        @groups[@latest] == was and @groups[fix.wording] == was
      } else {
        @groups[@latest] != @groups[fix.wording]
      }

      if is_newer and group == was { group = unused }
      if text == @latest or text == fix.wording { is_newer = true }
    }
  }

  @latest = fix.wording
  self
}

pub fn Likeness.joins(self, a: Wording, b: Wording) -> Bool {
  a.count == b.count and @groups.get(a) is some(group) and @groups.get(b) == group
}

// A rewording joins the old words to the new, and parts none. Any other correction parts them.
pub spec fn Likeness.follows(self, was: Likeness, fix: Fix) -> Bool {
  if fix.is_rewording {
    (was.latest.count != fix.wording.count or @joins(was.latest, fix.wording))
      and every a: Wording, b: Wording { not was.joins(a, b) or @joins(a, b) }
  } else {
    fix.wording == was.latest or not @joins(was.latest, fix.wording)
  }
}

// A new fix carries its own line's likeness one step on, and leaves every other line's alone.
pub proof fn one_more_fix(fixes: [Fix], fix: Fix, later: [Fix], place: Place, published: Wording) {
  require later == fixes + [fix]

  claim is_reworded(later, place)
    == (is_reworded(fixes, place) or (fix.place == place and fix.is_rewording))
  claim if of_line(fixes, place, published) returns was
      and of_line(later, place, published) returns now {
    if fix.place == place { now.follows(was, fix) } else { identical(now, was) }
  }

  if fix.place == place {
    own = later.filter(it => it.place == place)
    prove own == fixes.filter(it => it.place == place) + [fix]
    prove own[..own.size - 1] == fixes.filter(it => it.place == place)
    last_step(published, own)
  }
}

proof fn last_step(published: Wording, fixes: [Fix]) {
  require fixes.size > 0

  claim if Likeness(published, fixes) returns now
      and Likeness(published, fixes[..fixes.size - 1]) returns was {
    now.follows(was, fixes[fixes.size - 1])
  }
}
