// Turns stretches that meet some needs into fewer and cheaper ones that still do. It makes one
// small change at a time, and keeps only those that don't leak.
import ./additions { Additions, Need }
import ./defenses
import ./estimate
import ./grid { Heights, Point, Span, Square, nearest_point, square_count }
import ./plan { Plan }
import ./trial { Trial }

// At first the stretches keep the corners that they share. They lap there, so a bend has to save
// more than a square's bags, which keeps staircases away. Then the laps are trimmed off, and no
// more bends are made.
type Stage = shaping | trimming

// Some stretches, and the sets of stretches that might take their place.
data Change { spans: List<Span>, options: List<List<Span>> }

type Draft {
  plan: Plan,
  spans: List<Span>,
  trial: Trial,
  footing: Heights,
  indoors: Set<Square>,
  known_bags: Map<Int, Int> = Map(),
}

// Each stretch and plug that's left is one that a need depends on. Those in `settled` have been
// tidied before, and are only looked at again if one beside them changes.
pub fn tidied(plan: Plan, rough: Additions, needs: [Need], settled: [Span] = []) -> Additions {
  var draft = Draft {
    plan,
    spans: rough.spans,
    trial: trial_of(plan, rough, needs),
    footing: defenses.footing(plan.ground, plan.walls, plan.buildings),
    indoors: Set.of(defenses.indoor_squares(plan.buildings)),
  }

  for stage in Stage.all {
    var waiting = draft.spans.filter(span => not settled.has(span))
    while waiting.pop() is some(span) {
      if not draft.spans.has(span) { continue }
      made = draft.improve(span, stage) else continue
      waiting.append(
        draft.spans.filter(other => made.any(it => nearest_ends(it, other) is not none))
      )
    }
  }

  for span in copy draft.spans { _ = draft.make(Change { spans: [span], options: [[]] }) }
  var kept = Additions { spans: draft.spans, plugs: rough.plugs }
  for plug in rough.plugs {
    fewer = Additions { ..kept, plugs: kept.plugs.filter(other => other != plug) }
    if trial_of(plan, fewer, needs).leak() is none { kept = fewer }
  }

  kept
}

fn trial_of(plan: Plan, added: Additions, needs: [Need]) -> Trial {
  var trial = Trial(Additions { plugs: added.plugs }.added_to(plan), needs)
  trial.lay(added.spans)
  trial
}

// Returns the new stretches, if it finds a change to this one that helps.
fn Draft.improve(edit self, span: Span, stage: Stage) -> List<Span>? {
  pairs = @spans.filter_map(other => if other == span { none } else { nearest_ends(span, other) })
  for (first, second) in pairs {
    if @make(@merged(first, second, stage)) is some(made) { return made }
  }

  for (first, second) in pairs {
    if @make(with_corner_moved(first, second, stage)) is some(made) { return made }
  }

  @make(@reshaped(span, stage))
}

// If two stretches nearly meet, they're turned so that the first runs into the second.
fn nearest_ends(a: Span, b: Span) -> (Span, Span)? {
  gap = [a.from, a.to]
    .flat_map(end => [b.from, b.to].map(other => (end, other)))
    .filter(((end, other)) => grid.squared_distance(end.square(), other.square()) <= 8)
    .min_by(((end, other)) => grid.squared_distance(end.square(), other.square()))
  (end, start) = try gap
  (if a.to == end { a } else { a.reversed() }, if b.from == start { b } else { b.reversed() })
}

fn Draft.merged(self, first: Span, second: Span, stage: Stage) -> Change {
  options = spans_between(@moves(first.from, 1, stage), @moves(second.to, 1, stage))
  Change { spans: [first, second], options }
}

fn with_corner_moved(first: Span, second: Span, stage: Stage) -> Change {
  var options = bent(first.from, around(first.to, 2), second.to)
  if stage == :trimming {
    for end in around(first.to, 1) {
      for start in around(second.from, 1) {
        options.push([eastward(first.from, end), eastward(start, second.to)])
      }
    }
  }

  Change { spans: [first, second], options }
}

fn Draft.reshaped(self, span: Span, stage: Stage) -> Change {
  var options = spans_between(@moves(span.from, 1, stage), @moves(span.to, 1, stage))
    + spans_between(@moves(span.from, 3, stage), [span.to])
    + spans_between([span.from], @moves(span.to, 3, stage))
  if stage == :shaping {
    options.append(bent(span.from, around(span.middle(), 2), span.to))
  }

  Change { spans: [span], options }
}

// Where the end of a stretch may go by itself.
fn Draft.moves(self, end: Point, reach: Int, stage: Stage) -> List<Point> {
  is_corner = @spans.count(span => span.from == end or span.to == end) > 1
  if stage == :shaping and is_corner { [end] } else { around(end, reach) }
}

fn around(middle: Point, reach: Int) -> List<Point> {
  var found = List<Point>()
  for y in middle.y - reach..=middle.y + reach {
    for x in middle.x - reach..=middle.x + reach { found.push(nearest_point(x, y)) }
  }

  found
}

fn spans_between(starts: [Point], ends: [Point]) -> List<List<Span>> {
  starts.flat_map(start => ends.map(end => [eastward(start, end)].list()))
}

fn bent(from: Point, corners: [Point], to: Point) -> List<List<Span>> {
  corners.map(corner => [eastward(from, corner), eastward(corner, to)].list())
}

// Stretches that all run the same way can be joined into lines.
fn eastward(a: Point, b: Point) -> Span {
  if (a.x, a.y) <= (b.x, b.y) { Span { from: a, to: b } } else { Span { from: b, to: a } }
}

// Takes the cheapest option that doesn't leak or run through a building, if it's cheaper than
// what's there.
fn Draft.make(edit self, change: Change) -> List<Span>? {
  var rest = @spans, replaced = List<Span>()
  for span in change.spans {
    at = rest.find(span) else rest.find(span.reversed()) else panic("the draft has the stretch")
    replaced.push(rest.remove(at))
  }

  limit = @cost(replaced)
  var cheaper = List<((Int, Int, Int), List<Span>)>()
  for option in change.options {
    if option.any(span => span.from == span.to) { continue }
    cost = @cost(option)
    if cost < limit { cheaper.push((cost, option)) }
  }

  cheaper.sort_by(((cost, _)) => cost)
  @trial.lift(replaced)

  // Most options leak in a way that's been seen already, which is far quicker to check.
  var leaks = List<Set<Square>>()
  for (_, option) in cheaper {
    squares = option.flat_map(span => span.squares())
    if not leaks.all(leak => squares.any(square => leak.has(square))) { continue }
    if squares.any(square => @indoors.has(square)) { continue }
    @trial.lay(option)
    leak = @trial.leak() else {
      @spans = rest + option
      return option
    }

    leaks.push(leak)
    @trial.lift(option)
  }

  @trial.lay(replaced)
  none
}

// Of stretches that take the same bags, fewer are better, and then shorter ones.
fn Draft.cost(edit self, spans: [Span]) -> (Int, Int, Int) {
  var bags = 0
  for span in spans {
    key = span.from.square() * square_count + span.to.square()
    if not @known_bags.has(key) { @known_bags[key] = estimate.bags_for(span, @plan, @footing) }

    bags += @known_bags[key]
  }

  (bags, spans.size, spans.sum(span => span.square_count()))
}
