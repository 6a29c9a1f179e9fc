// How weights and refusals are written, and how weights are read.
import ./rules/batch { Pour }
import ./rules/kitchen { Refusal }
import ./rules/pantry { Grams, Product, Standing }
import ./rules/scales { Scale }
import ./rules/warnings { Warning }

type Kilograms = Decimal(3)

pub fn grams(weight: Int) -> Text { "{weight.with_commas()} g" }

// This is exact to the gram, and leaves off only zeros.
pub fn kilos(weight: Size) -> Text {
  var fraction = (weight % 1000).zero_pad(3)
  while fraction.ends_with("0") { fraction.truncate(fraction.size - 1) }
  whole = (weight / 1000).with_commas()
  if fraction.is_empty() { "{whole} kg" } else { "{whole}.{fraction} kg" }
}

expect [20_000, 20_500, 20_004, 50, 0].map(weight => kilos(weight))
  == ["20 kg", "20.5 kg", "20.004 kg", "0.05 kg", "0 kg"]

// Writes a weight for a field that `read_kilos` reads.
pub fn in_kilos(weight: Size) -> Text { kilos(weight).replace(",", "").replace(" kg", "") }

test "a field reads back the weight that it was given" (weight: Grams) {
  expect read_kilos(in_kilos(weight)) == weight
}

// Reads a weight such as "20.5", in kilograms.
pub fn read_kilos(typed: Str) -> Grams? { Grams.of((try Kilograms.read(typed.trim())).units) }

expect read_kilos(" 20.5") == 20_500
expect ["", "0", "-1", "1.2345", "2,5", "2001"].all(typed => read_kilos(typed) is none)

// Reads whole grams. A comma has to mark thousands, since "9,5" may be meant as nine and a half.
pub fn read_grams(typed: Str) -> Grams? {
  text = typed.trim()
  number = try text.replace(",", "").to_int()
  if text.has(',') and text != number.with_commas() { return none }
  Grams.of(number)
}

expect read_grams("9,045 ") == 9_045 and read_grams("9045") == 9_045
expect ["", "0", "-1", "9.000", "9,5", "9 kg"].all(typed => read_grams(typed) is none)

pub fn describe_product(product: Product) -> Text { "{product.ingredient} from {product.supplier}" }

pub fn describe_pour(pour: Pour) -> Text {
  "{grams(pour.grams)} of {pour.source.product.ingredient}, lot {pour.source.code}"
}

pub table scale_name(scale: Scale) -> Str {
  :kettle(_) => "kettle scale"
  :small(_)  => "small scale"
}

pub table standing_label(standing: Standing) -> Str {
  :approved      => "Approved"
  :not_yet_valid => "Approval not yet valid"
  :expired       => "Approval expired"
  :withdrawn     => "Approval withdrawn"
  :not_listed    => "Not on the list"
}

// A warning as the list of sheets and the CSV have it.
pub fn short_warning(warning: Warning) -> Text {
  place = if warning.is_in { "is in this batch" } else { "may be in this batch" }
  var reasons = List<Text>()
  if warning.source.approval is none { reasons.push("not approved") }
  if warning.is_withdrawn { reasons.push("approval withdrawn") }
  "{warning.source.code} {place}: {reasons.join(" and ")}"
}

pub table explain(refusal: Refusal) -> Str {
  :kettle_in_use     => "There's already a batch in the kettle."
  :kettle_empty      => "There's nothing in the kettle."
  :changed_elsewhere => "That has changed in another tab, so nothing was done."
  :tab_out_of_date   => "This tab is out of date, so nothing was done."
  :on_hold           => "The kettle or the approved stock no longer allows this batch."
  :too_small         => "That batch is too small to weigh."
  :past_any_kettle   => "This batch is already over 2,000 kg. Fix its readings, or stop it."
  :lot_not_offered   => "That lot has no current halal approval."
  :lot_is_approved   => "That lot's approval has just changed, so nothing was done."
  :more_than_lot     => "That's more than the lot has left."
  :not_whole_steps   => "That reading isn't whole steps of its scale."
  :unfinished        => "Some ingredients are still due."
}
