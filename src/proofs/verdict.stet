// Shows what one typist can't settle, and the facts about verdicts that other proofs use.
part of verdict

// Whatever the recipe, a typist who is one space out in quotation marks can't settle the line.
pub proof fn miscounted_space_settles_nothing(
  line: PrintedLine,
  on_page: LineText,
  draft: Draft?,
  act: Act,
) {
  require line.matches(on_page)
  claim if advance(line, draft, act) returns :finished(only) {
    if differ_by_a_quoted_space(only.text.char_list(), on_page.char_list()) {
      not verdict(line, only, none).doubts.is_empty()
    }
  }
}

// A typist who made one mistake, and then took the wrong repair for it, can't settle the line.
pub proof fn wrong_repair_settles_nothing(
  line: PrintedLine,
  on_page: LineText,
  draft: Draft,
  act: Act,
) {
  spec typed = draft.text.char_list()

  require line.matches(on_page)
  require is_candidate(typed, on_page.char_list())

  claim if advance(line, draft, act) returns :finished(only) {
    is_repair = only.correction is not none
      or (act is not :keep and is_candidate(typed, only.text.char_list()))
    if is_repair and only.text != on_page { not verdict(line, only, none).doubts.is_empty() }
  }
}

// Nothing calls this. It proves that once two repairs have fitted a try, whatever its typist
// does next and however often, any text that they submit but by `keep` has that doubt.
pub fn rivals_outlast_later_tries(
  line: PrintedLine,
  tried: Draft,
  one: Text,
  other: Text,
  acts: [Act],
) -> Bool {
  spec typed = tried.text.char_list()

  proved require one != other and line.matches(one) and line.matches(other)
  proved require is_candidate(typed, one.char_list()) and is_candidate(typed, other.char_list())
  claim if succeeds { result }

  var draft = copy tried
  for act in acts {
    invariant draft.follows_rivals or draft.text == tried.text

    match advance(line, draft, act) {
      :asking(later) => draft = later
      :finished(only) => return act is :keep or verdict(line, only, none).doubts.has(:rival_repairs)
    }
  }

  true
}

// Whatever value a reading was typed for, it's flagged just if the amended one can't vouch for
// it. So an amendment lets one typist settle no line that has another likely reading.
pub proof fn amended_check_settles_nothing_ambiguous(
  typed_for: PrintedLine,
  check: CheckValue,
  draft: Draft?,
  act: Act,
) {
  spec line = PrintedLine { ..typed_for, check }

  claim if advance(typed_for, draft, act) returns :finished(only)
      and only.recheck(typed_for) returns recheck {
    judged = only.with_recheck(recheck)
    (if line.matches(only.text) {
      judged.has_look_alike == matches_with_look_alike(line, only.text)
        and judged.has_unchecked_space == matches_with_miscounted_space(line, only.text)
    })
      and if verdict(line, judged, none).doubts.is_empty() {
        line.matches(only.text)
          and not only.is_unsure
          and not only.follows_rivals
          and only.correction?.had_rivals != true
          and not matches_with_look_alike(line, only.text)
          and not matches_with_miscounted_space(line, only.text)
      }
  }
}

// The two readings are the same, but for flags that don't count since the text doesn't match.
pub spec fn is_judged_alike(line: PrintedLine, one: Reading?, other: Reading?) -> Bool {
  one == other
    or (one is some(was)
      and other is some(now)
      and not line.matches_by_formula(was.text)
      and was.text == now.text
      and was.is_unsure == now.is_unsure)
}

pub proof fn unmatched_flags_are_ignored(
  printed: PrintedLine?,
  first: Reading?,
  second: Reading?,
  first_now: Reading?,
  second_now: Reading?,
  is_queried: Bool,
  tiebreak: Tiebreak,
) {
  claim if printed is some(line)
      and is_judged_alike(line, first, first_now)
      and is_judged_alike(line, second, second_now) {
    verdict(line, first, second, is_queried, tiebreak)
      == verdict(line, first_now, second_now, is_queried, tiebreak)
  }
}

// A typist who disagrees never makes the text that's used look safer than it would alone.
pub proof fn disagreeing_clears_no_doubt(
  line: PrintedLine,
  first: Reading,
  second: Reading,
  is_queried: Bool,
) {
  claim if verdict(line, first, second, is_queried) returns both
      and both.doubts.has(:disagreement) {
    used = if both.text == first.text { first } else { second }
    every doubt in verdict(line, used, none, is_queried).doubts { both.doubts.has(doubt) }
  }
}

// A query leaves a line clear only if two typists had cleared it.
pub proof fn query_needs_two(printed: PrintedLine?, first: Reading?, second: Reading?) {
  claim if printed is some(line) {
    has_no_doubt(line, first, second, true)
        == (has_no_doubt(line, first, second, false) and second is not none)
      and (first is not none or not has_no_doubt(line, first, second, false))
  }
}
