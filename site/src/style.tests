// Measures the contrast of the words that float over the picture, from the style sheet. A page test
// can read only the canvas's own colors.
const style: [u8] = embed "../style.css"

// The value of a property, in the first rule for just this selector.
fn declared(selector: Str, property: Str) -> Text {
  (_, some(rest)) = style.utf8_lossy().cut_text("\n{selector} \{") else panic("no rule: {selector}")
  for declaration in rest.cut('}').0.split(';') {
    (name, value) = declaration.cut(':')
    if name.trim() == property and value is some(found) { return found.trim() }
  }

  panic("{selector} has no {property}")
}

// Each width or height at which the layout changes.
pub fn breakpoints(feature: Str) -> List<Int> {
  queries = style.utf8_lossy().lines().filter(line => line.starts_with("@media")).join(" ")
  queries.split_text("{feature}: ").list().filter_map(rest => rest.cut_text("px").0.to_int())
}

expect breakpoints("max-width").has(760)

// A color is its red, green and blue, from 0 to 255.
fn luminance(color: [F64]) -> F64 {
  light =
    color.map(part => if part <= 10 { part / 3294.6 } else { ((part + 14.025) / 269.025).pow(2.4) })
  0.2126 * light[0] + 0.7152 * light[1] + 0.0722 * light[2]
}

fn ratio(a: [F64], b: [F64]) -> F64 {
  (max(luminance(a), luminance(b)) + 0.05) / (min(luminance(a), luminance(b)) + 0.05)
}

expect ratio([0, 0, 0], [255, 255, 255]).is_near(21, 0.001)
expect ratio([118, 118, 118], [255, 255, 255]).is_near(4.54, 0.01)

// A color of the picture, as it's seen through the background of an element.
fn seen_through(plate: Str, behind: [F64]) -> List<F64> {
  numbers = declared(plate, "background").replace("rgb(", "").replace(")", "")
  parts = numbers.words().list().filter_map(word => word.utf8_lossy().to_float())
  List.filled_by(3, k => parts[k] * parts[3] + behind[k] * (1 - parts[3]))
}

// The contrast of some words with the plate that they're on, over a color of the picture.
pub fn contrast(words: Str, plate: Str, behind: [F64]) -> F64 {
  hex = declared(words, "color")
  color =
    [1, 3, 5].map(at => F64(hex[at..at + 2].parse_digits(16) else panic("not a color: {hex}")))
  ratio(color, seen_through(plate, behind))
}

test "all the words that float over the picture can be read over any color" (behind: [u8; 3]) {
  for (words, plate) in [
    (".caption h1", ".caption"),
    (".caption p", ".caption"),
    (".figures dt", ".caption"),
    (".figures dd", ".caption"),
    (".hint", ".hint"),
    (`.panel [aria-pressed="true"]`, ".panel"),
  ] {
    expect contrast(words, plate, [255, 255, 255]) >= 4.5
    expect contrast(words, plate, behind.map(part => F64(part))) >= 4.5
  }
}
