// What's written over the film: warnings, the count of crates, and a timeline of the log.
import markup
import ./animation { Reel }
import ./geometry { Point, Side, point }
import ./logbook
import ./rest { is_capsized }
import ./study { Study }
import ./svg { short }
import ./timing { frames_per_second }

const alarm = "#ff5140"
const crate_color = "#f3dc9c"
const cue_color = "#7fd6a4"
const pale = "#dfe8ee"
const dim = "#8fa1af"

const timeline_left = 440.0
const timeline_right = svg.width - 24.0

// Draws the flags that are up while water is coming over, on either side of `middle`.
pub fn flags(study: Study, reel: Reel, middle: F64) -> Html {
  var drawing: Html = ""
  for side in Side.all {
    is_up = study.frames.map(frame => frame.awash.has(side))
    words = "Water over the {side.name} side"
    drawing.add(reel.showing(is_up, banner(middle + side.sign * 150.0, 18.0, words)))
  }

  is_over = study.frames.map(frame => is_capsized(frame.pose))
  drawing.add(reel.showing(is_over, banner(middle, 62.0, "Capsized")))
  drawing
}

fn banner(middle: F64, top: F64, words: Str) -> Html {
  text = svg.text(point(middle, top + 24.0), words, 19, "#fff", "middle")
  "<rect x='{middle - 130.0}' y='{top}' width='260' height='35' rx='5' fill='{alarm}'/>{text}"
}

// Draws the strip that runs from `top` to the foot of the picture.
pub fn strip(study: Study, reel: Reel, top: F64) -> Html {
  """
    <rect y="{top}" width="{svg.width}" height="{svg.height - top}" fill="#0b131d"/>
    {svg.text(point(24.0, top + 30.0), study.scene.ship.name, 21, pale)}
    {crate_counts(study, reel, top + 54.0)}{timeline(study, reel, top + 16.0)}
    """
}

fn crate_counts(study: Study, reel: Reel, baseline: F64) -> Html {
  counts = study.frames.map(frame => (frame.cargo.aboard_count(), frame.cargo.overboard_count()))
  var drawing: Html = ""
  for (aboard, overboard) in Set.of(counts) {
    words = "Crates: {aboard} aboard, {overboard} overboard"
    is_now = counts.map(count => count == (aboard, overboard))
    drawing.add(reel.showing(is_now, svg.text(point(24.0, baseline), words, 16, crate_color)))
  }

  drawing
}

fn timeline(study: Study, reel: Reel, top: F64) -> Html {
  width = timeline_right - timeline_left
  frame_width = width / F64(reel.seconds * frames_per_second)
  var drawing: Html =
    "<rect x='{timeline_left}' y='{top}' width='{width}' height='16' fill='#223142'/>\n"
  for entry in logbook.entries(study.frames, study.scene.cues) {
    x = short(timeline_left + F64(entry.frame) * frame_width)
    if entry.event is :water(_, frames) {
      length = short(min(max(F64(frames) * frame_width, 1.0), timeline_right - x))
      drawing.add("<rect x='{x}' y='{top}' width='{length}' height='16' fill='{alarm}'/>\n")
    } else if entry.event is :lost(_) {
      drawing.add(svg.dot(point(x, top - 6.0), 4.5, crate_color))
    } else if entry.event is :cue(_) | :too_late(_) {
      drawing.add(cue_mark(point(x, top + 16.0)))
    }
  }

  baseline = top + 38.0
  drawing.add(svg.text(point(timeline_left, baseline), "0 s", 14, dim))
  drawing.add(svg.text(point(timeline_right, baseline), "{reel.seconds} s", 14, dim, "end"))
  for symbol in Symbol.all {
    if symbol is :cue and study.scene.cues.is_empty() { continue }
    drawing.add(key_entry(symbol, baseline))
  }

  playhead: Html = "<path d='M0 -4V20' stroke='#fff' stroke-width='2'/>"
  drawing.add(reel.moving([point(timeline_left, top), point(timeline_right, top)], playhead))
  drawing
}

// What the key under the timeline explains. `indent` is the pixels from the timeline's left end to
// the symbol, which leaves room for the words before it. A film without cues has a gap for theirs.
table Symbol | words: Str            | color: Str         | indent: F64 {
  water      | "water over the side" | alarm              | 170.0
  lost_crate | "crate lost"          | crate_color        | 340.0
  weight     | "weight"              | svg.weight_color   | 455.0
  buoyancy   | "buoyancy"            | svg.buoyancy_color | 555.0
  cue        | "cue"                 | cue_color          | 95.0
}

fn key_entry(symbol: Symbol, baseline: F64) -> Html {
  x = timeline_left + symbol.indent
  mark = if symbol is :cue {
    cue_mark(point(x, baseline - 9.0))
  } else {
    svg.dot(point(x, baseline - 5.0), 4.5, symbol.color)
  }

  "{mark}{svg.text(point(x + 10.0, baseline), symbol.words, 14, dim)}"
}

// A small arrowhead that points up. It stands under the timeline, where no water can cover it.
fn cue_mark(tip: Point) -> Html {
  corners = [tip, tip + point(5.0, 8.0), tip + point(-5.0, 8.0)]
  "<path d='{svg.line(corners)}Z' fill='{cue_color}'/>\n"
}
