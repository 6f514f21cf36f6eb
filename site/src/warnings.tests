import ./helpers { cells_of }
import ./template { Template }

test "a name in a link is reported if a line could break in it" {
  names: List<Text> = ["มะลิ", "7-Mali", "Cafe", "ลมเย็น"]
  expect names_in_links(cells_of("ลมเย็น www.7-Mali.example/Cafe/มะลิ", names), names)
    == ["มะลิ", "7-Mali"]
  expect names_in_links(cells_of("www.a.exampleมะลิ", names), names) == []
}

test "a name is listed if it's inside a tag, but not if it's beside one or around one" {
  names: List<Text> = ["มะลิ", "Mali", "ลม", `ที่{{a}}`, "a", ""]
  cells = cells_of(`มะลิ[[มะลิ]] {Mali} {{a}}ลม{{a}} ที่{{a}}`, names)
  expect names_in_merge_tags(cells, names) == ["มะลิ", "Mali"]
}

fn across_markup(text: Str) -> List<Text> {
  names: List<Text> = ["บ้านสวนกาแฟ", "เอ&บี", "Mali Cafe", "มะล"]
  names_across_markup(Template(text).divide(Map(), names, Dictionary([])), names)
}

test "a name is listed if its span would enclose markup, but not if the markup is around it" {
  expect across_markup("ที่<i>บ้านสวนกาแฟ</i> <b> Mali Cafe </b> ") == []
  expect across_markup("บ้านสวนกาแฟ บ้าน<b>สวน</b>กาแฟ Mali Cafe") == ["บ้านสวนกาแฟ"]
  expect across_markup("Mali <!----> Cafe <b>มะล</b>\u{E34}") == ["Mali Cafe", "มะล"]
}
