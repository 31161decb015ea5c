// Reads an outline from the data of an SVG path, which is what a drawing program saves in the `d`
// of a <path>. Curves become runs of short lines. The units are the drawing's, and y runs down.
import math { pi }
import scan { Scanner }
import ./geometry { Point, point, rotate }

const lines_per_curve = 32  // An arc has this many in a half circle.
const digits = ascii_set("0123456789")
const separators = ascii_set(" ,\t\r\n")

type Pen {
  corners: List<Point> = [],
  at: Point = point(0.0, 0.0),
  // The last control point, if the last command was a curve. S and T mirror it.
  handle: Handle = :corner,
}

type Handle = corner | cubic(Point) | quadratic(Point)

// Returns the corners of the outline, which is closed whether or not the path ends with Z.
pub fn read_outline(path: Str) -> List<Point> {
  var input = scan.new(path), pen = Pen {}
  input.skip_while(separators)
  if not (input.eat("M") or input.eat("m")) { fail input.error("a path has to begin with M") }
  var command: u8 = if input.text_since(0).ends_with("M") { 'L' } else { 'l' }
  pen.line_to(read_point(edit input))

  loop {
    input.skip_while(separators)
    next = input.peek_byte() else break
    if next is 'Z' | 'z' or is_last_move(input.rest) { break }

    // A command is repeated for as long as numbers follow it.
    if next.is_letter() {
      command = next
      _ = input.next()
    }

    pen.draw(command, edit input)
  }

  _ = input.eat("Z") or input.eat("z")
  if input.skip_to_token() is not none and not is_last_move(input.rest) {
    fail input.error("a hull has only one outline")
  }

  pen.corners
}

// Whether all that's left of a path is a move to one point. Some editors add that, and it draws
// nothing.
fn is_last_move(rest: Str) -> Bool {
  var input = scan.new(rest)
  if not (input.eat("M") or input.eat("m")) { return false }
  _ = read_point(edit input) catch _ { return false }
  input.skip_while(separators)
  input.is_at_end()
}

fn Pen.draw(edit self, command: u8, edit input: Scanner) {
  base = if command is 'a'..='z' { @at } else { point(0.0, 0.0) }
  match command.lower_ascii() {
    'l' => @line_to(base + read_point(edit input))
    'h' => @line_to(point(base.x + read_number(edit input), @at.y))
    'v' => @line_to(point(@at.x, base.y + read_number(edit input)))
    'c' | 's' => {
      first = if command is 'C' | 'c' {
        base + read_point(edit input)
      } else if @handle is :cubic(last) {
        @at + @at - last
      } else {
        @at
      }

      second = base + read_point(edit input)
      @curve_to(first, second, base + read_point(edit input))
      @handle = :cubic(second)
    }
    'q' | 't' => {
      control = if command is 'Q' | 'q' {
        base + read_point(edit input)
      } else if @handle is :quadratic(last) {
        @at + @at - last
      } else {
        @at
      }

      end = base + read_point(edit input)
      @curve_to(@at.mix(control, 2.0 / 3.0), end.mix(control, 2.0 / 3.0), end)
      @handle = :quadratic(control)
    }
    'a' => {
      radii = read_point(edit input).abs()
      tilt = read_number(edit input).to_radians()
      is_large = read_flag(edit input)
      is_sweep = read_flag(edit input)
      @arc_to(Arc { radii, tilt, is_large, is_sweep }, base + read_point(edit input))
    }
    'm' => fail input.error("a hull has only one outline")
    else => fail input.error("{Char(command)} isn't a path command")
  }
}

fn Pen.line_to(edit self, end: Point) {
  @corners.push(end)
  @at = end
  @handle = :corner
}

fn Pen.curve_to(edit self, first: Point, second: Point, end: Point) {
  for step in 1..lines_per_curve {
    t = F64(step) / F64(lines_per_curve)
    middle = first.mix(second, t)
    @corners.push(@at.mix(first, t).mix(middle, t).mix(middle.mix(second.mix(end, t), t), t))
  }

  @line_to(end)
}

// Part of an ellipse. The two flags choose among the four such arcs that join two points.
type Arc { radii: Point, tilt: F64, is_large: Bool, is_sweep: Bool }

fn Pen.arc_to(edit self, arc: Arc, end: Point) {
  if arc.radii.x == 0.0 or arc.radii.y == 0.0 or end == @at { return @line_to(end) }

  // This works in a space where the ellipse is a unit circle, and the chord's middle is the origin.
  // As in SVG, an ellipse that's too small to join the ends is enlarged.
  half_chord = rotate((end - @at).scale(0.5), -arc.tilt)
  radii = arc.radii.scale(max(1.0, half_chord.over(arc.radii).length()))
  half = half_chord.over(radii)
  short_half_turn = min(half.length(), 1.0).asin()
  half_turn = if arc.is_large { pi - short_half_turn } else { short_half_turn }
  direction = if arc.is_sweep { 1.0 } else { -1.0 }
  center = point(-half.y, half.x).scale(direction * half_turn.cos() / half.length())

  lines =
    (F64(lines_per_curve) * 2.0 * half_turn / pi).round().to_int_clamped(4, 2 * lines_per_curve)
  for step in 1..lines {
    turn = direction * 2.0 * half_turn * F64(step) / F64(lines)
    on_circle = center - rotate(half + center, turn)
    @corners.push(@at.mix(end, 0.5) + rotate(on_circle.times(radii), arc.tilt))
  }

  @line_to(end)
}

fn read_point(edit input: Scanner) -> Point {
  x = read_number(edit input)
  point(x, read_number(edit input))
}

// Numbers needn't be separated where it's plain that one has ended, as in "1-2" or ".5.5".
fn read_number(edit input: Scanner) -> F64 {
  input.skip_while(separators)
  start = input.offset()
  _ = input.eat("-") or input.eat("+")
  input.skip_while(digits)
  if input.eat(".") { input.skip_while(digits) }
  if input.eat("e") or input.eat("E") {
    _ = input.eat("-") or input.eat("+")
    input.skip_while(digits)
  }

  input.text_since(start).to_float() else fail input.error_at(start, "expected a number")
}

fn read_flag(edit input: Scanner) -> Bool {
  input.skip_while(separators)
  if input.eat("1") { return true }
  if input.eat("0") { return false }
  fail input.error("expected 0 or 1")
}
