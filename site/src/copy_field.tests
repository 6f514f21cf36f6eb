// The warnings and the buttons that are under the copy.
import test_tabs { css, wait }
import ./page_helpers {
  copy_result, divided_lines, open_unlocked, paste_over, press_in_copy, result,
}

with test_tabs

test "markup that never closes is warned of by its line, but a merge tag's signs aren't" {
  tab = open_unlocked(:template, "<p>ส่งฟรี</p>\n<!-- ส่งฟรี<p>ทั่วประเทศ</p>")
  expect result(tab) == "<p>ส่ง|ฟรี</p>\n<!-- ส่งฟรี<p>ทั่วประเทศ</p>"
  expect tab.texts(css(".alert"))
    == ["The markup that opens on line 2 never closes, so nothing after it gets marks."]
  tab.click("Clear")
  tab.paste("Email copy", `<td {% if a > 1 %}title="ส่งฟรี"{% endif %}>ส่งฟรี</td>`)
  tab.paste("Email copy", "%%[\nIF @a <b THEN SET @n = \"ส่งฟรี\" ENDIF\n]%%\n<p>ส่งฟรี</p>")
  expect tab.count(css(".alert")) == 0 and result(tab).count("|") == 2
}

fn brace_warning(line: Int) -> Text {
  "The merge tag that opens on line {line} has another \{\{ in it, so it may be missing a brace. "
    + "Nothing in it gets marks."
}

test "a merge tag that's missing a brace is warned of by its line, and the result is as it was" {
  typed = "<p>สวัสดีคุณ \{\{name}</p>\n<p>วันนี้ลด 200 บาททุกเมนู</p>\n<p>รหัส \{\{code}}</p>"
  tab = open_unlocked(:template, typed)
  expect tab.texts(css(".alert")) == [brace_warning(1)]
  expect result(tab) == typed.replace("สวัสดีคุณ", "สวัสดี|คุณ")
  tab.press_in("Email copy", "ctrl+home")
  tab.press("end")
  press_in_copy(tab, "left", times: 4)
  tab.press("}")
  expect tab.count(css(".alert")) == 0
  tab.type("Email copy", `<p>{{{body}}} ส่งฟรี</p>`)
  expect tab.count(css(".alert")) == 0
  tab.click("Text")
  tab.type("Email copy", `สวัสดีคุณ {{name} วันนี้ส่งฟรี {{code}}`)
  expect tab.texts(css(".alert")) == [brace_warning(1)]
}

// Lines with tags in them, and whether each has a {{ after a tag's opening braces.
const braced_lines: List<(Text, Bool)> = [
  (`ส่งฟรี {{a}}{{b}}`, false),
  (`{{{a}}} {{{{b}}}}`, false),
  (`{{ {a} { { }}`, false),
  (`{% {{a} {{ %}`, false),
  (`{{a} {{b}}`, true),
  (`{{{a{{{b}}}`, true),
  (`{{a}}<a href="{{ {{b}}">`, true),
]

test "whatever tags there are, in either form, just the first that has another in it is warned of" {
  set_time_limit(120s)
  tab = open_unlocked(:template, "")
  tab.click(each("Text", "HTML template"))
  for first in braced_lines {
    for second in braced_lines {
      paste_over(tab, "{first.0}\n\n{second.0}")
      line = [first.1, false, second.1].find(true).map(at => at + 1)
      expect tab.texts(css(".alert")) == (if line is some(it) { [brace_warning(it)] } else { [] })
    }
  }
}

test "old marks are counted and removed in the visible text alone" {
  typed = `<p title="a&#8203;b">ส่ง&#8203;ฟรี</p>`
  tab = open_unlocked(:template, typed)
  expect copy_result(tab) == typed and tab.has_text(css(".old-marks"), "has 1 invisible mark.")
  tab.click("Remove marks")
  expect tab.value("Email copy") == `<p title="a&#8203;b">ส่งฟรี</p>`
  expect tab.count(css(".old-marks")) == 0
}

test "a prepared template that's pasted back keeps its spans, and gets new ones inside them" {
  tab = open_unlocked(:template, "<p>ที่บ้านสวนกาแฟ ลด 200 บาท</p>")
  prepared = copy_result(tab)
  paste_over(tab, prepared)
  tab.click("Remove marks")
  expect result(tab) == "<p>ที่|««บ้า~น~ส~ว~น~กา~แฟ»» ลด 200«« »»บาท</p>"
}

test "a selection is protected, or added as a word, as its visible text" {
  tab = open_unlocked(:template, "<p>ที่ลม<b>ทะเ&#3621;</b>")
  press_in_copy(tab, "shift+left", times: 19)
  wait(100ms)
  tab.click(each("Protect ลมทะเล", "Add word ลมทะเล"))
  expect divided_lines(tab) == ["ที่|ลมทะเล"]
    and tab.texts(css(".chip [lang]")) == ["บ้านสวนกาแฟ", "ลมทะเล"]
}
