// Which of a line's texts are the same knitting, going by its designer's rewordings.
//
// A rewording links its old and new instructions, unless a chain of links joins them already. An
// ordinary correction that changes only the instruction, between two that are joined, removes every
// link in that chain.
//
// A plain list of links would have to be searched for a chain, and the app asks for one for each
// knitted row: up to 5,000 in each of 100 projects, on a line with up to 500 corrections. So the
// list is left to the model in model.tests, and here each instruction has a route, which answers
// without a search.
//
// A route is a set of branches. Each branch is known by the number of the fix that made it,
// counting this line's from 0, and only some branches are links. A route says nothing by itself.
// What matters is the branches *between* two routes, which are those in just one of them:
// - If two instructions are joined, those branches are exactly the links of their chain.
// - If they aren't, at least one of those branches isn't a link.
//
// Here is one history, which likeness.tests follows too:
//
//     Fix                 A       B     C          Links    Joined
//        published as A   {}                       {}       none
//     0  corrected to B   {}      {0}              {}       none
//     1  reworded to A    {0, 1}  {0}              {1}      A and B
//     2  reworded to C    {0, 1}  {0}   {0, 1, 2}  {1, 2}   all three
//     3  corrected to B   {0, 1}  {0}   {0, 1, 2}  {}       none
//
// A new instruction gets the last one's route and one more branch, as at 0 and 2. At 1, A has a
// route already, but between it and B's lies 0, which isn't a link. So `link` gives A a new one, of
// B's and one more branch, and from then on no instruction has the empty route. At 3, the branches
// between C and B are 1 and 2, so those stop being links, and no route changes.
import bitset { BitSet }
import ./guide { Fix, Guide, Instruction, Place, Wording }

// One line in one size. `latest` is how it reads today.
pub type Likeness { routes: Map<Instruction, BitSet>, links: BitSet, pub readonly latest: Wording }
  claim @routes.has(@latest.text)
  claim are_distinct(@routes)

// Only the lines that have been reworded are here.
pub fn of_lines(guide: Guide) -> Map<Place, Likeness> {
  claim are_for(guide, result)

  var lines = Map<Place, Likeness>()
  for index, fix in guide.fixes {
    invariant every place: Place { lines.has(place) == is_reworded(guide.fixes[..index], place) }

    if fix.is_rewording and not lines.has(fix.place) {
      published = guide.blocks[fix.place.block].lines[fix.place.line]
      lines[fix.place] = of_line(guide.fixes, fix.place, published)
    }
  }

  lines
}

pub spec fn are_for(guide: Guide, lines: Map<Place, Likeness>) -> Bool {
  (every place: Place { lines.has(place) == is_reworded(guide.fixes, place) })
    and every place, line in lines {
      guide.blocks.get(place.block) is some(block)
        and block.lines.get(place.line) is some(published)
        and identical(line, of_line(guide.fixes, place, published))
    }
}

pub spec fn is_reworded(fixes: [Fix], place: Place) -> Bool {
  any fix in fixes { fix.place == place and fix.is_rewording }
}

pub fn of_line(fixes: [Fix], place: Place, published: Wording) -> Likeness {
  claim result.latest == (fixes.last_where(fix => fix.place == place)?.wording else published)
  claim is_reworded(fixes, place)
    or every a: Instruction, b: Instruction { a == b or not result.has_chain(a, b) }

  Likeness(published, fixes.filter(fix => fix.place == place))
}

fn Likeness.new(published: Wording, fixes: [Fix]) -> Likeness {
  claim terminates
  claim result.latest == (fixes.last()?.wording else published)
  claim result.has_branches_below(fixes.size)
  claim every i: Int {
    not result.links.has(i) or any fix in fixes { fix.is_rewording }
  }

  last = fixes.last() else return Likeness {
    routes: Map.of_pairs([(published.text, BitSet())]),
    links: BitSet(),
    latest: published,
  }

  // allow(deep-input): a pattern has at most 500 corrections.
  Likeness(published, fixes[..fixes.size - 1]).after(last, fixes.size - 1)
}

spec fn Likeness.has_branches_below(self, limit: Int) -> Bool {
  every branch: Int {
    branch < limit
      or (not @links.has(branch) and every _, route in @routes { not route.has(branch) })
  }
}

// `branch` is this fix's number.
fn Likeness.after(take self, fix: Fix, branch: Size) -> Likeness {
  proved require @has_branches_below(branch)

  claim result.latest == fix.wording
  claim result.has_branches_below(branch + 1)
  claim result.follows(old self, fix)
  claim fix.is_rewording or every i: Int { not result.links.has(i) or (old @links).has(i) }

  (was, now) = (copy @latest.text, fix.wording.text)
  if not @routes.has(now) {
    @routes[now] = with_branch(@routes[was], branch)
    if fix.is_rewording { @links.add(branch) }
  } else if not are_chained(@links, @routes[was], @routes[now]) {
    if fix.is_rewording { @link(was, now, branch) }
  } else if not fix.is_rewording and fix.wording.count == @latest.count {
    @links.remove_all(between(@routes[was], @routes[now]))
  }

  @latest = fix.wording
  self
}

// Links two instructions that both have routes, and aren't joined. `now` needs `was`'s route and
// the new branch, and `shift` has the branches to toggle in its own to get that.
//
// Every route that's joined to `now` is toggled by `shift` too, and that keeps every chain.
// Toggling a branch in both of two routes doesn't change whether it's between them, and no chain
// ran from a route that moves to one that stays. Between a moved route and one that stays, there's
// now the new link, and the ways from the first to `now` and from `was` to the second. So those two
// are joined just if the second was joined to `was`.
fn Likeness.link(edit self, was: Instruction, now: Instruction, branch: Size) {
  proved require @routes.has(was) and @routes.has(now) and not @has_chain(was, now)
  proved require @has_branches_below(branch)

  claim @has_branches_below(branch + 1) and @routes.has(now)
  claim @has_chain(was, now)
  claim every a: Instruction, b: Instruction { @has_chain(a, b) or not (old self).has_chain(a, b) }
  claim every a: Instruction, b: Instruction {
    @avoids(a, b, (was, now)) == (old self).has_chain(a, b)
  }

  shift = with_branch(between(@routes[was], @routes[now]), branch)
  shift_joined(edit @routes, @links, copy @routes[now], shift)
  prove every a, from in old @routes {
    every b, to in old @routes {
      @routes[a].has(branch) != @routes[b].has(branch) or every i: Int {
        (@routes[a].has(i) == @routes[b].has(i)) == (from.has(i) == to.has(i))
      }
    }
  }

  @links.add(branch)
}

// Toggles the branches of `shift` in each route that's joined to `to`, including `to` itself.
fn shift_joined(edit routes: Map<Instruction, BitSet>, links: BitSet, to: BitSet, shift: BitSet) {
  claim every text: Instruction { routes.has(text) == (old routes).has(text) }
  claim every text, route in old routes {
    if differ_only_in(links, route, to) {
      every i: Int { routes[text].has(i) == (route.has(i) != shift.has(i)) }
    } else {
      identical(routes[text], route)
    }
  }

  for _, edit route in routes {
    invariant every text, before in old routes {
      if not _rest.has(text) and differ_only_in(links, before, to) {
        every i: Int { routes[text].has(i) == (before.has(i) != shift.has(i)) }
      } else {
        identical(routes[text], before)
      }
    }

    if are_chained(links, route, to) { route.toggle_all(shift) }
  }
}

spec fn are_distinct(routes: Map<Instruction, BitSet>) -> Bool {
  every a, from in routes {
    every b, to in routes {
      a == b or any branch: Int { from.has(branch) != to.has(branch) }
    }
  }
}

fn with_branch(take route: BitSet, branch: Size) -> BitSet {
  route.add(branch)
  route
}

// The branches that are in just one of two routes.
fn between(take route: BitSet, other: BitSet) -> BitSet {
  claim every i: Int { result.has(i) == ((old route).has(i) != other.has(i)) }

  route.toggle_all(other)
  route
}

// Whether every branch between two routes is a link.
fn are_chained(links: BitSet, from: BitSet, to: BitSet) -> Bool {
  claim result == differ_only_in(links, from, to)

  links.has_all(between(from, to))
}

spec fn differ_only_in(links: BitSet, from: BitSet, to: BitSet) -> Bool {
  every i: Int { from.has(i) == to.has(i) or links.has(i) }
}

pub fn Likeness.joins(self, a: Wording, b: Wording) -> Bool {
  claim result == (a.count == b.count and @has_chain(a.text, b.text))

  if a.count != b.count { return false }
  a.text == b.text
    or (@routes.get(a.text) is some(from)
      and @routes.get(b.text) is some(to)
      and are_chained(@links, from, to))
}

// ## What each fix does to the chains
//
// The rest is only for proofs, chiefly those in work_proofs.stet.

pub spec fn Likeness.has_chain(self, a: Instruction, b: Instruction) -> Bool {
  a == b
    or (@routes.get(a) is some(from)
      and @routes.get(b) is some(to)
      and differ_only_in(@links, from, to))
}

// Whether a chain joins `a` to `b`, and shares no link with one between the `ends`.
pub spec fn Likeness.avoids(
  self,
  a: Instruction,
  b: Instruction,
  ends: (Instruction, Instruction),
) -> Bool {
  (c, d) = ends
  @has_chain(a, b)
    and (a == b or c == d or not @has_chain(c, d) or every i: Int {
      @routes[a].has(i) == @routes[b].has(i) or @routes[c].has(i) == @routes[d].has(i)
    })
}

// A rewording joins its two instructions and breaks no chain, and any new chain goes by way of
// those two. An ordinary correction that keeps the count parts its two, and breaks just the chains
// that share a link with theirs. One that changes the count changes no chain.
pub spec fn Likeness.follows(self, was: Likeness, fix: Fix) -> Bool {
  ends = (was.latest.text, fix.wording.text)
  is_recounted = fix.wording.count != was.latest.count
  (fix.is_rewording or is_recounted or ends.0 == ends.1 or not @has_chain(ends.0, ends.1))
    and (not fix.is_rewording or @has_chain(ends.0, ends.1))
    and every a: Instruction, b: Instruction {
      if fix.is_rewording {
        (@has_chain(a, b) or not was.has_chain(a, b))
          and @avoids(a, b, ends) == was.avoids(a, b, ends)
      } else if is_recounted {
        @has_chain(a, b) == was.has_chain(a, b)
      } else {
        @has_chain(a, b) == was.avoids(a, b, ends)
      }
    }
}

// However a line goes to and fro between two wordings, the chains that avoid those stay as they
// were at `first`. After an ordinary correction, they're all that's left.
pub proof fn to_and_fro(first: Likeness, other: Wording, was: Likeness, fix: Fix, now: Likeness) {
  spec ends = (first.latest.text, other.text)

  require first.latest.count == other.count and now.follows(was, fix)
  require (was.latest == first.latest and fix.wording == other)
    or (was.latest == other and fix.wording == first.latest)
  require every a: Instruction, b: Instruction {
    was.avoids(a, b, ends) == first.avoids(a, b, ends)
  }

  claim every a: Instruction, b: Instruction { now.avoids(a, b, ends) == first.avoids(a, b, ends) }
  claim fix.is_rewording
    or every a: Instruction, b: Instruction { now.has_chain(a, b) == first.avoids(a, b, ends) }
}

// A new fix carries its own line's likeness one step on, and leaves every other line's alone.
pub proof fn one_more_fix(fixes: [Fix], fix: Fix, later: [Fix], place: Place, published: Wording) {
  require later == fixes + [fix]

  claim is_reworded(later, place)
    == (is_reworded(fixes, place) or (fix.place == place and fix.is_rewording))
  claim if of_line(fixes, place, published) returns was
      and of_line(later, place, published) returns now {
    if fix.place == place { now.follows(was, fix) } else { identical(now, was) }
  }

  if fix.place == place {
    own = later.filter(it => it.place == place)
    prove own == fixes.filter(it => it.place == place) + [fix]
    prove own[..own.size - 1] == fixes.filter(it => it.place == place)
    last_step(published, own)
  }
}

proof fn last_step(published: Wording, fixes: [Fix]) {
  require fixes.size > 0

  claim if Likeness(published, fixes) returns now
      and Likeness(published, fixes[..fixes.size - 1]) returns was {
    now.follows(was, fixes[fixes.size - 1])
  }
}
