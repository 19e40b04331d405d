// What a line's stage and corrections have to be, given its readings and any ruling.
part of state

// `State.rules` looks only at what a change edits. This is what its rules add up to, for all lines.
pub spec fn State.is_valid(self) -> Bool {
  (every key: LineKey { @is_valid_at(key) and @is_ruled_just_with_ruling(key) })
    and @has_no_stray_recheck()
}

// One that was left behind would be taken for that of the typist's next reading.
spec fn State.has_no_stray_recheck(self) -> Bool {
  every key: ReadingKey { @rechecks.row(key) is none or @readings.row(key) is not none }
}

spec fn State.is_ruled_just_with_ruling(self, key: LineKey) -> Bool {
  (@lines.row(key)?.stage == :ruled) == (@rulings.row(key) is not none)
}

pub spec fn State.is_valid_at(self, key: LineKey) -> Bool {
  if key.0.size > Size.max_items() { return true }
  line = @lines.row(key) else return true
  (first, second) = (@nth_reading(key, line.typists, 0), @nth_reading(key, line.typists, 1))
  printed = @saved_line(key)
  match line.stage {
    :untyped => line.typists.is_empty()
    :needs_second => line.typists.size == 1
      and first is not none
      and is_clear(printed, first, second, line.is_queried) == false
    :settled => line.hold is none
      and line.typists.size == (if second is none { 1 } else { 2 })
      and line.corrections == corrections_in(first) + corrections_in(second)
      and is_clear(printed, first, second, line.is_queried) == true
    :in_doubt => line.typists.size == 2
      and second is not none
      and is_clear(printed, first, second, line.is_queried) == false
    :ruled => true
  }
}

pub proof fn new_state_is_valid() { claim State {}.is_valid() }

spec fn is_clear(
  printed: PrintedLine?,
  first: Reading?,
  second: Reading?,
  is_queried: Bool,
) -> Bool? {
  verdict.has_no_doubt(try printed, first, second, is_queried)
}

fn only_hold_differs(was: Line?, now: Line) -> Bool {
  was is some(line)
    and line.check == now.check
    and line.stage == now.stage
    and line.typists == now.typists
    and line.corrections == now.corrections
    and line.is_queried == now.is_queried
}

// A whole listing is queried in one change, which hasn't the time to judge every line afresh. The
// proof of `is_valid` shows that this leaves each at the right stage.
fn is_just_queried(was: Line?, now: Line) -> Bool { was?.queried() == now }

// This and the next look inside readings and rulings, so they're for `State.rules` alone.
fn State.agrees_with_ruling(self, key: LineKey) -> Bool {
  match @lines.get(key) {
    some(line) if line.stage is :ruled => @has_right_stage(key, line)
    else => not @rulings.has(key)
  }
}

fn State.has_right_stage(self, key: LineKey, line: Line) -> Bool {
  if line.typists.is_empty() { return line.stage is :untyped }

  recipe = (@listings.get(key.0) else return false).recipe
  (first, second) = (@reading_by(key, line.typists.get(0)), @reading_by(key, line.typists.get(1)))
  printed = PrintedLine { recipe, number: key.1, check: line.check }
  if line.stage is not :ruled { return fits_readings(line, printed, first, second) }

  stored = @rulings.get(key) else return false
  ruling = stored.read(private_rows.read_as(stored.owner)) else return false
  ruling.fits(printed) and line.corrections == upheld(first, ruling) + upheld(second, ruling)
}

// A typist's correction counts on a ruled line only if it gave exactly the librarian's text.
pub fn upheld(reading: Reading?, ruling: Ruling) -> List<Mistake> {
  if reading?.text == ruling.text { corrections_in(reading) } else { [] }
}

fn State.reading_by(self, key: LineKey, typist: Text?) -> Reading? {
  id = try typist
  reader = private_rows.read_as(id)
  reading = try (try @readings.get(reading_key(key, id))).read(reader)
  reading.with_recheck(@rechecks.get(reading_key(key, id))?.read(reader))
}

// A line is settled just when its verdict has no doubts, and its corrections are then its typists'.
pub fn fits_readings(line: Line, printed: PrintedLine, first: Reading?, second: Reading?) -> Bool {
  if first is none or line.typists.size != if second is none { 1 } else { 2 } { return false }
  if verdict.verdict(printed, first, second, line.is_queried).doubts.is_empty() {
    line.stage is :settled and line.corrections == corrections_in(first) + corrections_in(second)
  } else {
    line.stage == if second is none { :needs_second } else { :in_doubt }
  }
}

pub fn corrections_in(reading: Reading?) -> List<Mistake> {
  if reading?.correction is some(correction) { [correction.mistake] } else { [] }
}
