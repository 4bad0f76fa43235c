import ./length { Millimeters }

pub table Verdict | label: Str {
  passed          | "PASS"
  failed          | "FAIL"
  no_verdict      | "NO VERDICT"
  blocked         | "BLOCKED"
}

pub table Overall | label: Str   | exit_code: u8 {
  passed          | "PASS"       | 0
  failed          | "FAIL"       | 1
  incomplete      | "INCOMPLETE" | 3
}

claim every part: Overall {
  (part.exit_code == 0) == (part == :passed) and (part.exit_code == 1) == (part == :failed)
}

pub fn judge(nanometers: Int, tolerance: Millimeters, bonus: Millimeters) -> Verdict {
  claim result
    == if nanometers <= (tolerance.units + bonus.units) * 100 { :passed } else { :failed }

  // The verdict agrees with the figure that the report shows.
  claim (result == :passed)
    == (length.rounded_up(nanometers).units <= tolerance.units + bonus.units)

  // A drawing's figures have no upper limit, so adding the two could overflow.
  if length.rounded_up(nanometers) - bonus <= tolerance { :passed } else { :failed }
}

// One failure condemns a part, whatever else couldn't be judged.
pub fn overall(verdicts: [Verdict]) -> Overall {
  claim (result == :passed) == (verdicts.size > 0 and every each in verdicts { each == :passed })
  claim (result == :failed) == any each in verdicts { each == :failed }

  if verdicts.has(:failed) { return :failed }
  if verdicts.is_empty() or verdicts.any(each => each != :passed) { return :incomplete }
  :passed
}

test judge {
  0, 0.05, 0          => :passed
  50_000, 0.05, 0     => :passed
  50_001, 0.05, 0     => :failed
  65_000, 0.05, 0.015 => :passed
  65_001, 0.05, 0.015 => :failed
  0, 0, 0             => :passed
  1, 0, 0             => :failed
}

expect overall([:passed, :passed]) == :passed
expect overall([:passed, :blocked]) == :incomplete
expect overall([:no_verdict, :passed]) == :incomplete
expect overall([:blocked, :failed, :passed]) == :failed
expect overall([]) == :incomplete
