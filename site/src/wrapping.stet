// Measures where this browser has really broken the lines of a column.
import browser

// Each word that's cut is given by its paragraph, and its place in that.
pub data Faults { cut: List<(Int, Int)> = [], too_wide: Int = 0 }

pub fn Faults.cut_in(self, paragraph: Int) -> List<Int> {
  @cut.filter(place => place.0 == paragraph).map(place => place.1)
}

// Each word of a `.paragraph` is a `.run`, and those that have to stay whole are also a `.word`.
pub fn measure(id: Str) -> Faults {
  var faults = Faults {}
  column = document.get_element_by_id(id) else return faults
  edge = column.get_bounding_client_rect().right
  for number, paragraph in column.query_selector_all(".paragraph").list() {
    for place, word in paragraph.query_selector_all(".run").list() {
      if not word.class_list.contains("word") { continue }
      boxes = word.get_client_rects()
      if is_on_several_lines(boxes) { faults.cut.push((number, place)) }
      if boxes.any(box => box.right > edge + 1.0) { faults.too_wide += 1 }
    }
  }

  faults
}

fn is_on_several_lines(boxes: [DOMRect]) -> Bool {
  [first, .., last] = boxes else return false
  last.top - first.top > first.height / 2.0
}
