// What recording a scale's reading would do, which the cook sees before doing it.
import ./reading { check_reading }
import ../rules/pantry { Grams, Lot }
import ../rules/weighing { Weighing }
import ../words { grams, kilos }

pub type Tone = waiting | invalid | short | on_target | rescued | lost

pub data Verdict { tone: Tone, text: Text }

pub fn Verdict.can_record(self) -> Bool { @tone is not :waiting | :invalid }

pub fn judge(weighing: Weighing, line: Size, lot: Lot?, ask: Size, typed: Str) -> Verdict {
  if lot is not none and typed.is_blank() {
    return Verdict { tone: :waiting, text: "Type what the scale shows." }
  }

  reading = check_reading(typed, lot, scale: weighing.scales[line]) catch mistake {
    return Verdict { tone: :invalid, text: mistake.message }
  }

  judge_reading(weighing, line, ask, reading)
}

fn judge_reading(weighing: Weighing, line: Size, ask: Size, reading: Grams) -> Verdict {
  next = weighing.after(line, reading)
  still_due = next.portions()[line].due()
  portion = weighing.portions()[line]
  over = grams(portion.poured + reading - portion.target)
  (tone, text) = match next.advice() {
    :kettle_too_small => (Tone.lost, "{over} over. The kettle is too small to rescue that.")
    :stock_too_low => (Tone.lost, "{over} over. There's too little approved stock to rescue that.")
    _ if next.size > weighing.size =>
      (Tone.rescued, "{over} over. The batch will grow to {kilos(next.size)}.")
    _ if still_due > 0 and reading == ask => (
      Tone.on_target,
      "Just as asked, with {grams(still_due)} to go. You'll be asked for the rest.",
    )
    _ if still_due > 0 => (Tone.short, "{grams(still_due)} to go. You'll be asked for the rest.")
    else => (Tone.on_target, "On target.")
  }

  Verdict { tone, text }
}
