// The kettle in cross-section, with a layer for each pour.
import ../rules/batch { Pour }
import ../rules/recipe { Color }
import ../rules/weighing { Weighing }
import ../words { kilos }

// These are heights in the drawing, which run downward.
const floor = 300.0
const fill_line = 60.0
const rim = 36.0

// A label has to be this far from the next, or they'd overlap.
const label_height = 34.0

pub type Stage = poured | pouring | due

data Layer { color: Color, stage: Stage, top: F64, bottom: F64 }

// Anything that wouldn't fit is drawn at the rim.
fn level(weight: Int, capacity: Int) -> F64 {
  max(rim, floor - (floor - fill_line) * F64(weight) / F64(capacity))
}

fn stack(amounts: [(Color, Stage, Int)], capacity: Int) -> List<Layer> {
  var layers = List<Layer>(), below = 0
  for (color, stage, grams) in amounts {
    bottom = level(below, capacity)
    below += grams
    layers.push(Layer { color, stage, top: level(below, capacity), bottom })
  }

  layers
}

// What's been poured is at the bottom, in its order, and above that is what's still due. The line
// that's being weighed comes first among those.
fn layers_of(weighing: Weighing, pours: [Pour], current: Size?) -> List<Layer> {
  lines = weighing.recipe.lines
  var amounts = pours.map(pour => (lines[pour.line].color, Stage.poured, Int(pour.grams)))
  for i, portion in weighing.portions() {
    if portion.due() == 0 { continue }
    if current == i {
      amounts.insert(pours.size, (lines[i].color, :pouring, portion.due()))
    } else {
      amounts.push((lines[i].color, :due, portion.due()))
    }
  }

  stack(amounts, weighing.capacity)
}

pub view Kettle(weighing: Weighing, pours: [Pour] = [], current: Size? = none) {
  live layers = layers_of(weighing, pours, current)
  live surface = level(weighing.poured.sum(), weighing.capacity)
  live target = level(weighing.size, weighing.capacity)
  live is_too_big = weighing.room_needed() > weighing.capacity
  live description = "The kettle holds {kilos(weighing.capacity)}. It has {kilos(weighing.poured.sum())} in it, of a batch of {kilos(weighing.size)}."

  <svg class="kettle" viewBox="10 0 395 350" role="img" aria-label={@description}>
    <clipPath id="kettle-inside">
      <path d="M48 36H288V282Q288 300 270 300H66Q48 300 48 282Z"/>
    </clipPath>
    <pattern
      id="kettle-hatch"
      width="7"
      height="7"
      patternUnits="userSpaceOnUse"
      patternTransform="rotate(45)"
    >
      <rect class="inside" width="4.5" height="7"/>
    </pattern>
    <Pot/>
    <g clip-path="url(#kettle-inside)">
      for i, layer in @layers key i {
        <rect
          class="layer {layer.stage.name} color-{layer.color.name}"
          x="48"
          width="240"
          y={layer.top.to_fixed(1)}
          height={(layer.bottom - layer.top).to_fixed(1)}
        />
      }
      // Everything above the sauce is hatched, since it's still to come.
      <rect class="hatch" x="48" width="240" height={@surface.to_fixed(1)}/>
      <rect class="shine" x="64" y="36" width="14" height="264"/>
    </g>
    <g class="mark limit">
      <Mark level={fill_line} label_at={fill_line} name="Fill line" weight={weighing.capacity}/>
    </g>
    <g class="mark target" class.too-big={@is_too_big}>
      <Mark level={@target} label_at={label_level(@target)} name="Batch" weight={weighing.size}/>
    </g>
  </svg>
}

// Moves the batch's label clear of the fill line's.
fn label_level(target: F64) -> F64 {
  if target < fill_line { fill_line - label_height } else { max(target, fill_line + label_height) }
}

view Pot() {
  <g class="pot">
    <path class="legs" d="M84 306L72 342M252 306L264 342"/>
    <path
      class="handles"
      d="M42 52H32Q26 52 26 58V74Q26 80 32 80H42M294 52H304Q310 52 310 58V74Q310 80 304 80H294"
    />
    <path class="wall" d="M40 34H296V284Q296 308 272 308H64Q40 308 40 284Z"/>
    <path class="inside" d="M48 36H288V282Q288 300 270 300H66Q48 300 48 282Z"/>
    <rect class="lip" x="30" y="26" width="276" height="10" rx="5"/>
  </g>
}

view Mark(level: F64, label_at: F64, name: Str, weight: Size) {
  <path d="M48 {level}H312L320 {label_at}"/>
  <text x="324" y={(label_at - 4.0).to_fixed(1)} class="name">{name}</text>
  <text x="324" y={(label_at + 12.0).to_fixed(1)} class="weight">{kilos(weight)}</text>
}
