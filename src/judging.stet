// Works out a line's stage and corrections, whenever its readings, ruling or check value change.
// `fits_readings`, `upheld` and `is_valid_at` in stages.stet check this, so it mustn't call them.
import ./lines { Line }
import ./reading { Reading }
import ./recipe { PrintedLine }
import ./ruling { Ruling }
import ./state { fits_readings }
import ./verdict

// `readings` are those of the line's typists, in order.
pub fn by_readings(line: Line, printed: PrintedLine, readings: [Reading]) -> Line {
  require readings.size <= 2
  proved require readings.size == line.typists.size
  claim result == Line { ..line, stage: result.stage, corrections: result.corrections }
  claim if not readings.is_empty() {
    fits_readings(result, printed, readings.get(0), readings.get(1))
  }

  first = readings.first() else return Line { ..line, stage: :untyped, corrections: [] }
  if verdict.verdict(printed, first, readings.get(1), line.is_queried).doubts.is_empty() {
    Line { ..line, stage: :settled, corrections: readings.filter_map(it => it.correction?.mistake) }
  } else {
    Line {
      ..line,
      stage: if readings.size == 1 { :needs_second } else { :in_doubt },
      corrections: [],
    }
  }
}

pub fn by_ruling(line: Line, ruling: Ruling, readings: [Reading]) -> Line {
  corrections =
    readings.filter(it => it.text == ruling.text).filter_map(it => it.correction?.mistake)

  // allow(slow-guard): a line has two typists at most.
  Line { ..line, stage: :ruled, hold: none, corrections }
}
