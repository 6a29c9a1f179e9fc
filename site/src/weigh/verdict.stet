// What recording a scale's reading would do, which the cook sees before doing it.
import ../rules/pantry { Grams, Lot }
import ../rules/weighing { Weighing }
import ../words { grams, kilos, read_grams, scale_name, too_little_left }

pub type Tone = waiting | invalid | short | on_target | rescued | lost

pub data Verdict { tone: Tone, text: Text }

pub fn Verdict.can_record(self) -> Bool { @tone is not :waiting | :invalid }

pub fn judge(weighing: Weighing, line: Size, lot: Lot?, ask: Size, typed: Str) -> Verdict {
  source = lot else return Verdict { tone: :invalid, text: "Choose the lot that you poured from." }
  if typed.is_blank() {
    return Verdict { tone: :waiting, text: "Type what the scale shows." }
  }

  reading = read_grams(typed)
    else return Verdict { tone: :invalid, text: "Enter whole grams, such as 4500." }
  scale = weighing.scales[line]
  if not scale.can_show(reading) {
    text = "The {scale_name(scale)} shows steps of {grams(scale.step())}, so check the reading. If that really went in, record it under “More went in”."
    return Verdict { tone: :invalid, text }
  }

  if reading > source.left {
    return Verdict { tone: :invalid, text: too_little_left(source) }
  }

  judge_reading(weighing, line, ask, reading)
}

fn judge_reading(weighing: Weighing, line: Size, ask: Size, reading: Grams) -> Verdict {
  next = weighing.after(line, reading)
  still_due = next.portions()[line].due()
  portion = weighing.portions()[line]
  over = grams(portion.poured + reading - portion.target)
  (tone, text) = match next.advice() {
    :kettle_too_small => (Tone.lost, "{over} over. The kettle is too small to rescue that.")
    :stock_too_low => (Tone.lost, "{over} over. There's too little approved stock to rescue that.")
    _ if next.size > weighing.size =>
      (Tone.rescued, "{over} over. The batch will grow to {kilos(next.size)}.")
    _ if still_due > 0 and reading == ask => (
      Tone.on_target,
      "Just as asked, with {grams(still_due)} to go. You'll be asked for the rest.",
    )
    _ if still_due > 0 => (Tone.short, "{grams(still_due)} to go. You'll be asked for the rest.")
    else => (Tone.on_target, "On target.")
  }

  Verdict { tone, text }
}
