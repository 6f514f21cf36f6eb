// Finds the flex and grid boxes of a template. Anything that's added between the items of one would
// be an item too, with a gap or a cell of its own. Only a tag's own style is read.
import ./markup { Part }
import ./template { Template }

const void_names: List<Text> = [
  "area", "base", "br", "col", "embed", "hr", "img", "input", "link", "meta", "source", "track",
  "wbr",
]

const box_displays: List<Text> = ["flex", "inline-flex", "grid", "inline-grid"]

data Element { name: Text, is_box: Bool }

// Where a seam is. The last two are directly inside such a box, and at the last, an item begins.
pub type Place = outside | inside | before_item

// The place of the seam before each part.
pub fn places(template: Template) -> List<Place> {
  claim result.size == template.parts.size

  var found = List<Place>(), open = List<Element>()
  for index, part in template.parts {
    found.push(
      if open.last()?.is_box == true { place_in_box(template.parts[index..]) } else { :outside }
    )
    if not part.is_markup() { continue }
    tag = template.letters[part.start..part.end]
    if tag is ['<', '/', ..] {
      name = markup.name_at(tag, 2)
      if open.find_last_where(element => element.name == name) is some(at) { open.truncate(at) }
    } else if tag is ['<', 'a'..='z' | 'A'..='Z', ..] {
      name = markup.name_at(tag, 1)
      if void_names.has(name) or markup.raw_names.has(name) { continue }
      open.push(Element { name, is_box: is_box(tag) })
    }
  }

  found
}

fn place_in_box(later: [Part]) -> Place {
  next = later.first_where(part => part.kind != :comment)
  if next?.kind == :inline_start { :before_item } else { :inside }
}

fn is_box(tag: [Char]) -> Bool {
  style = Text.from_chars(tag.filter(letter => not markup.is_white(letter))).lower_ascii()
  [_, .., display] = style.split_text("display:") else return false
  box_displays.any(kind => display.starts_with(kind))
}
