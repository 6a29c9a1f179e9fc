// Shows where a reading falls: short, on target, over but rescuable, or past rescuing.
import ../rules/weighing { Weighing }

// The band that's on target is about a hundredth of a pour, so each zone has a scale of its own.
table Zone  | label: Str  | width: Int {
  short     | "Short"     | 24
  on_target | "On target" | 24
  rescuable | "Rescuable" | 30
  too_much  | "Too much"  | 22
}

// Returns the last reading in each zone. The final zone has no end, so it's given one to draw by.
// An ask that leaves more to pour has the on-target zone to itself.
fn zone_ends(weighing: Weighing, line: Size, ask: Size) -> [Int; 4] {
  portion = weighing.portions()[line]
  (lowest, highest) = portion.on_target()
  (from, to): (Int, Int) = if ask < lowest { (ask, ask) } else { (lowest, highest) }
  limit = max(highest, weighing.rescue_limit(line))
  [from - portion.scale.step(), to, limit, limit + portion.target]
}

// Returns how far along the gauge a reading is, in percent.
fn position(reading: Int, ends: [Int; 4], step: Int) -> F64 {
  var start = 0, offset = 0
  for i, zone in Zone.all {
    if reading <= ends[i] {
      fraction = (F64(reading - start) - F64(step) / 2.0) / F64(ends[i] - start)
      return F64(offset) + F64(zone.width) * fraction
    }

    start = ends[i]
    offset += zone.width
  }

  100.0
}

pub view Gauge(weighing: Weighing, line: Size, ask: Size, reading: Int?) {
  live ends = zone_ends(weighing, line, ask)
  live step = weighing.scales[line].step()
  live from = @ends[0] + @step
  live leaves_more = ask < weighing.portions()[line].on_target().0

  <div class="gauge">
    for i, zone in Zone.all key zone {
      <div class="zone {zone.name}" style.width="{zone.width}%">
        // A little more than part of what's due needs no rescue.
        <span>
          if zone == :rescuable and @leaves_more { "Over the ask" } else { {zone.label} }
        </span>
        <small>
          match zone {
            :short => "under {@from.with_commas()}"
            :on_target if @leaves_more => "{ask.with_commas()}"
            :on_target => "{@from.with_commas()}–{@ends[1].with_commas()}"
            :rescuable if @ends[2] == @ends[1] => "no room"
            :rescuable => "up to {@ends[i].with_commas()}"
            :too_much => "over {@ends[2].with_commas()}"
          }
        </small>
      </div>
    }
    if reading is some(grams) {
      <div class="needle" style.left="{position(grams, @ends, @step).round_to(1)}%"></div>
    }
  </div>
}
