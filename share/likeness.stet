// Which of a line's texts are the same knitting, going by its designer's rewordings.
//
// A rewording links its old and new instructions, unless a chain of links joins them already. An
// ordinary correction that changes only the instruction, between two that are joined, removes every
// link in that chain.
//
// To find a chain without a search, a line's instructions are kept as a tree, with the published
// one at its root. Each branch is known by the number of the fix that made it, and only some
// branches are links.
import bitset { BitSet }
import ./guide { Fix, Guide, Instruction, Place, Wording }

// An instruction's route has the branches that lead to it from the root.
pub type Likeness { routes: Map<Instruction, BitSet>, links: BitSet, pub readonly latest: Wording }
  claim @routes.has(@latest.text)

// Only the lines that have been reworded are here.
pub fn of_lines(guide: Guide) -> Map<Place, Likeness> {
  claim are_for(guide, result)

  var lines = Map<Place, Likeness>()
  for index, fix in guide.fixes {
    invariant every place: Place { lines.has(place) == is_reworded(guide.fixes[..index], place) }

    if fix.is_rewording and not lines.has(fix.place) {
      published = guide.blocks[fix.place.block].lines[fix.place.line]
      lines[fix.place] = of_line(guide.fixes, fix.place, published)
    }
  }

  lines
}

pub spec fn are_for(guide: Guide, lines: Map<Place, Likeness>) -> Bool {
  (every place: Place { lines.has(place) == is_reworded(guide.fixes, place) })
    and every place, line in lines {
      guide.blocks.get(place.block) is some(block)
        and block.lines.get(place.line) is some(published)
        and identical(line, of_line(guide.fixes, place, published))
    }
}

pub spec fn is_reworded(fixes: [Fix], place: Place) -> Bool {
  any fix in fixes { fix.place == place and fix.is_rewording }
}

pub fn of_line(fixes: [Fix], place: Place, published: Wording) -> Likeness {
  claim result.latest == (fixes.last_where(fix => fix.place == place)?.wording else published)

  Likeness(published, fixes.filter(fix => fix.place == place))
}

fn Likeness.new(published: Wording, fixes: [Fix]) -> Likeness {
  claim terminates
  claim result.latest == (fixes.last()?.wording else published)
  claim result.has_branches_below(fixes.size)

  last = fixes.last() else return Likeness {
    routes: Map.of_pairs([(published.text, BitSet())]),
    links: BitSet(),
    latest: published,
  }

  // allow(deep-input): a pattern has at most 500 corrections.
  Likeness(published, fixes[..fixes.size - 1]).after(last, fixes.size - 1)
}

spec fn Likeness.has_branches_below(self, limit: Int) -> Bool {
  every branch: Int {
    branch < limit
      or (not @links.has(branch) and every _, route in @routes { not route.has(branch) })
  }
}

// `branch` is this fix's number.
fn Likeness.after(take self, fix: Fix, branch: Size) -> Likeness {
  proved require @has_branches_below(branch)

  claim result.latest == fix.wording
  claim result.has_branches_below(branch + 1)
  claim result.follows(old self, fix)

  was = copy @routes[@latest.text]
  now = copy @routes.get_or_insert(fix.wording.text, with_branch(was, branch))
  path = between(was, now)
  if fix.is_rewording {
    @links.add(branch)
    if not @links.has_all(path) {
      // The new instruction moves to the end of the new link, with all that are joined to it.
      for _, edit route in @routes {
        if @links.has_all(between(route, now)) { route = with_branch(between(route, path), branch) }
      }
    }
  } else if fix.wording.count == @latest.count and @links.has_all(path) {
    @links.remove_all(path)
  }

  @latest = fix.wording
  self
}

fn with_branch(take route: BitSet, branch: Size) -> BitSet {
  route.add(branch)
  route
}

// The branches from the end of one route to the end of another, which are those in just one of
// them.
fn between(take route: BitSet, other: BitSet) -> BitSet {
  route.toggle_all(other)
  route
}

pub fn Likeness.joins(self, a: Wording, b: Wording) -> Bool {
  a.count == b.count
    and @routes.get(a.text) is some(from)
    and @routes.get(b.text) is some(to)
    and @links.has_all(between(from, to))
}

// A rewording joins the old words to the new, and parts none. Any other correction parts them.
pub spec fn Likeness.follows(self, was: Likeness, fix: Fix) -> Bool {
  if fix.is_rewording {
    (was.latest.count != fix.wording.count or @joins(was.latest, fix.wording))
      and every a: Wording, b: Wording { not was.joins(a, b) or @joins(a, b) }
  } else {
    fix.wording == was.latest or not @joins(was.latest, fix.wording)
  }
}

// A new fix carries its own line's likeness one step on, and leaves every other line's alone.
pub proof fn one_more_fix(fixes: [Fix], fix: Fix, later: [Fix], place: Place, published: Wording) {
  require later == fixes + [fix]

  claim is_reworded(later, place)
    == (is_reworded(fixes, place) or (fix.place == place and fix.is_rewording))
  claim if of_line(fixes, place, published) returns was
      and of_line(later, place, published) returns now {
    if fix.place == place { now.follows(was, fix) } else { identical(now, was) }
  }

  if fix.place == place {
    own = later.filter(it => it.place == place)
    prove own == fixes.filter(it => it.place == place) + [fix]
    prove own[..own.size - 1] == fixes.filter(it => it.place == place)
    last_step(published, own)
  }
}

proof fn last_step(published: Wording, fixes: [Fix]) {
  require fixes.size > 0

  claim if Likeness(published, fixes) returns now
      and Likeness(published, fixes[..fixes.size - 1]) returns was {
    now.follows(was, fixes[fixes.size - 1])
  }
}
