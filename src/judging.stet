// Works out a line's stage and corrections, whenever its readings, ruling or check value change.
// `fits_readings`, `upheld` and `is_valid_at` in stages.stet check this, so only its claims may
// call them.
import ./lines { Line }
import ./reading { Reading }
import ./recipe { PrintedLine }
import ./ruling { Ruling }
import ./state { corrections_in, fits_readings }
import ./verdict

// `readings` are those of the line's typists, in order.
pub fn by_readings(line: Line, printed: PrintedLine, readings: [Reading]) -> Line {
  require readings.size <= 2
  proved require readings.size == line.typists.size
  claim result == Line { ..line, stage: result.stage, corrections: result.corrections }
  claim if not readings.is_empty() {
    fits_readings(result, printed, readings.get(0), readings.get(1))
  }

  claim if not readings.is_empty() { is_judged(result, printed, readings.get(0), readings.get(1)) }

  first = readings.first() else return Line { ..line, stage: :untyped, corrections: [] }
  if verdict.verdict(printed, first, readings.get(1), line.is_queried).doubts.is_empty() {
    Line { ..line, stage: :settled, corrections: readings.filter_map(it => it.correction?.mistake) }
  } else {
    Line {
      ..line,
      stage: if readings.size == 1 { :needs_second } else { :in_doubt },
      corrections: [],
    }
  }
}

// What `fits_readings` tests, said without running a verdict. Proofs of `is_valid_at` need a long
// search without it.
pub spec fn is_judged(line: Line, printed: PrintedLine, first: Reading?, second: Reading?) -> Bool {
  if verdict.has_no_doubt(printed, first, second, line.is_queried) {
    line.stage is :settled and line.corrections == corrections_in(first) + corrections_in(second)
  } else {
    line.stage == if second is none { :needs_second } else { :in_doubt }
  }
}

pub fn by_ruling(line: Line, ruling: Ruling, readings: [Reading]) -> Line {
  corrections =
    readings.filter(it => it.text == ruling.text).filter_map(it => it.correction?.mistake)

  // allow(slow-guard): a line has two typists at most.
  Line { ..line, stage: :ruled, hold: none, corrections }
}
