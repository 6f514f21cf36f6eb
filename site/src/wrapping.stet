// Measures where this browser has really broken the lines of a column.
import browser

// Each word is given by its place among the column's words.
pub data Faults { cut: Set<Int> = Set(), too_wide: Set<Int> = Set() }

// The words are the children of the element `id` that have the class `run`, and those that have to
// stay whole also have the class `word`.
pub fn measure(id: Str) -> Faults {
  var faults = Faults {}
  column = document.get_element_by_id(id) else return faults
  edge = column.get_bounding_client_rect().right
  for index, word in column.query_selector_all(".run").list() {
    if not word.class_list.contains("word") { continue }
    boxes = word.get_client_rects()
    first = boxes.first() else continue
    last = boxes.last() else continue
    if last.top - first.top > first.height / 2.0 { faults.cut.add(index) }
    if word.get_bounding_client_rect().right > edge + 1.0 { faults.too_wide.add(index) }
  }

  faults
}
