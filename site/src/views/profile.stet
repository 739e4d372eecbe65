// One line seen from the side, with the ground that it crosses and the bags on top.
import ../defenses
import ../editor
import ../estimate { Stretch }
import ../grid { Heights }
import ../plan { Plan, line_letter }
import ../results
import ../sandbags
import ../units
import ./axes { Gridline, Scale, bottom, left, right, top, view_box }

// One piece of the line. `from` and `to` are distances along it, and the rest are heights.
data Slice { from: Int, to: Int, ground: Int, footing: Int, courses: Int }

fn Slice.top(self) -> Int { @footing + @courses * sandbags.course_height }

fn slices(plan: Plan, stretches: [Stretch]) -> List<Slice> {
  footing: Heights = defenses.footing(plan.ground, plan.walls, plan.buildings)
  var found = List<Slice>(), start = 0
  for stretch in stretches {
    for piece in sandbags.pieces(stretch.place.span, plan.square_width, footing) {
      found.push(Slice {
        from: start,
        to: start + piece.length,
        ground: plan.ground[piece.square],
        footing: footing[piece.square],
        courses: sandbags.courses(footing[piece.square], plan.crest()),
      })

      start += piece.length
    }
  }

  found
}

// The line that's selected, or else the latest one.
live line = if editor.selected is some(:stretch(index, _)) {
  index
} else {
  max(editor.plan.lines.size - 1, 0)
}

pub view Profile() {
  live stretches = results.estimate.stretches.filter(stretch => stretch.place.line == @line)

  if @stretches.is_empty() { return }

  <section class="card stack" aria-labelledby="profile-title">
    <h2 id="profile-title">"Line {line_letter(@line)} from the side"</h2>
    <Section
      stretches={@stretches}
      cut={slices(editor.plan, @stretches)}
      water={editor.plan.forecast}
      crest={editor.plan.crest()}
    />
    <small class="muted">
      "The stack is taller, and much wider, wherever the ground dips. "
      <span class="screen-only">"Select a stretch to see its line."</span>
    </small>
  </section>
}

view Section(stretches: [Stretch], cut: [Slice], water: Int, crest: Int) {
  lowest = min(cut.map(slice => slice.ground).min() else water, water)
  step = axes.tick_step(crest - lowest + 60)
  along = Scale { low: 0, high: stretches.sum(stretch => stretch.length), start: left, end: right }
  up = Scale {
    low: (lowest - 10).round_down(step),
    high: (crest + 30).round_up(step),
    start: bottom,
    end: top,
  }

  <svg
    viewBox={view_box}
    role="img"
    aria-label="The heights of the ground and the bags along the line"
  >
    <path class="water" d={block(along, up, 0, along.high, up.low, water)}/>
    for level in up.ticks(step) { <Gridline y={up.at(level)} label={units.meters(level)}/> }
    <path
      class="ground"
      d={cut.map(it => block(along, up, it.from, it.to, up.low, it.ground)).join("")}
    />
    <path
      class="masonry"
      d={cut.map(it => block(along, up, it.from, it.to, it.ground, it.footing)).join("")}
    />
    <path class="courses" d={cut.map(it => courses(along, up, it)).join("")}/>
    <path class="level" d="M{left} {up.at(water)}H{right}"/>
    for i, stretch in stretches key i {
      start = stretches[..i].sum(earlier => earlier.length)
      (from, to) = (along.at(start), along.at(start + stretch.length))
      <path class="bracket" d="M{from + 1} {bottom + 4}v4H{to - 1}v-4"/>
      <text x={(from + to) / 2} y={bottom + 22}>{stretch.place.name()}</text>
    }
  </svg>
}

fn courses(along: Scale, up: Scale, slice: Slice) -> Text {
  // Past this many, the courses would be too thin to tell apart.
  if slice.courses > 30 {
    return block(along, up, slice.from, slice.to, slice.footing, slice.top())
  }

  var path = ""
  for base in slice.footing..slice.top() by sandbags.course_height {
    path.add(block(along, up, slice.from, slice.to, base, base + sandbags.course_height))
  }

  path
}

fn block(along: Scale, up: Scale, from: Int, to: Int, low: Int, high: Int) -> Text {
  if low == high { return "" }
  "M{along.at(from)} {up.at(low)}H{along.at(to)}V{up.at(high)}H{along.at(from)}Z"
}
