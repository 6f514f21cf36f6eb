// The page, with its switch on "HTML template".
import test_tabs { css, open_blank_tab, wait }
import ./page_helpers {
  copy_result, divided, divided_lines, enter, open_unlocked, press_in_copy, result, tick,
}

with test_tabs

test "a whole template comes back with marks in its visible text alone, and is never rendered" {
  head =
    `<!DOCTYPE html><html><head><title>ส่งฟรี</title><style>p>b{font-family:"ส่งฟรี"}</style></head>`
      + `<body><!-- ส่งฟรี > ส่งฟรี --><img src="logo.png" alt="ส่งฟรี > ส่งฟรี">`
  foot = `<script>alert("<p>ส่งฟรี")</script></body></html>`
  tab = open_unlocked(:template, "{head}<p>ส่งฟรีทั่วประเทศ</p>{foot}")
  expect result(tab) == "{head}<p>ส่ง|ฟรี|ทั่ว|ประเทศ</p>{foot}"
  expect divided_lines(tab) == ["ส่ง|ฟรี|ทั่ว|ประเทศ"]
    and tab.texts(css("#untouched")) == ["ส่งฟรีทั่วประเทศ"]
  expect tab.texts(css(".figures dd")) == ["3", "0", "{copy_result(tab).size}"]
  expect tab.is_disabled("Plain text") and tab.count(css(".alert")) == 0
  tab.click("Show it")
  expect tab.has_text(css("#code"), foot)
  expect tab.count(css(".app :is(img, script, style, title)")) == 0
}

test "the preview has a line for each stretch that isn't blank" {
  tab = open_unlocked(
    :template,
    "<p>ส่งฟรี<B>ทั่ว</B><i>ประเทศ</i></p><td>ส่ง</td>\n<td>&nbsp;</td><td>ฟรี</td>",
  )
  expect divided_lines(tab) == ["ส่ง|ฟรี|ทั่ว|ประเทศ", "ส่ง", "ฟรี"]
  tab.type("Email copy", "<p> </p>")
  expect tab.is_visible("Type or paste some Thai, and its words will show here.")
}

test "a number is kept with its unit in the visible text, but not from one cell to the next" {
  tab = open_unlocked(:template, "<p>เพียงสั่งเครื่องดื่มครบ 200\n    บาท</p>")
  expect result(tab) == "<p>เพียง|สั่ง|เครื่องดื่ม|ครบ 200«\n    »บาท</p>"
  tab.type("Email copy", "<p>ลด200บาท</p>")
  expect result(tab) == "<p>ลด|200~บาท</p>"
  tab.type("Email copy", "<td>200</td><td>บาท</td>")
  expect result(tab) == "<td>200</td><td>บาท</td>"
}

test "a join survives edits to the markup, a reload and the switch" {
  tab = open_unlocked(:template, `<p style="color:red">เปิดตัวโทรทัศน์รุ่นใหม่</p>`)
  tab.click(tick("Join โทร and ทัศน์"))
  tab.press_in("Email copy", "ctrl+home")
  press_in_copy(tab, "right", times: 19)
  press_in_copy(tab, "backspace", times: 3)
  press_in_copy(tab, "n a v y")
  tab.press("ctrl+end")
  press_in_copy(tab, "left", times: 7)
  press_in_copy(tab, "< b >")
  press_in_copy(tab, "right", times: 3)
  press_in_copy(tab, "< / b >")
  tab.reload()
  expect tab.attribute("HTML template", "aria-pressed") == "true"
  expect result(tab).replace("~", "") == `<p style="color:navy">เปิดตัว|โทรทัศน์|รุ่น|<b>ใหม่</b></p>`
  expect tab.attribute(css("#prepared .tick.by_hand"), "aria-label") == "Split โทร from ทัศน์"
  tab.click("Text")
  expect result(tab).replace("~", "")
    == `&lt;p style="color:navy"&gt;เปิดตัว|โทรทัศน์|รุ่น&lt;b&gt;ใหม่&lt;/b&gt;&lt;/p&gt;`
  expect tab.attribute(css("#prepared .tick.by_hand"), "aria-label") == "Split โทร from ทัศน์"
}

test "a join across a tag is saved, cut and pasted, undone, given back and cleared" {
  tab = open_unlocked(:template, "<p>โทร<b>ทัศน์</b></p>\n<p>ไปมา</p>")
  tab.click(tick("Join โทร and ทัศน์"))
  tab.click("Text")
  tab.reload()
  tab.click("HTML template")
  expect result(tab) == "<p>โทร~<b>ทัศน์</b></p>\n<p>ไป|มา</p>"
  press_in_copy(tab, "ctrl+home shift+end ctrl+x ctrl+end ctrl+v")
  expect divided_lines(tab) == ["ไป|มา", "โทรทัศน์"]
  press_in_copy(tab, "ctrl+z", times: 2)
  expect divided_lines(tab) == ["โทรทัศน์", "ไป|มา"]
  tab.press_in(tick("Split โทร from ทัศน์"), "delete")
  expect divided_lines(tab) == ["โทร|ทัศน์", "ไป|มา"]
  tab.click("Undo")
  tab.click("Clear 1 set by hand")
  expect divided_lines(tab) == ["โทร|ทัศน์", "ไป|มา"]
}

test "a doubt is listed as its visible text, and can be settled there" {
  tab = open_unlocked(:template, `<p title="ตากลม">นั่งตา<b>ก</b>ลม</p>`)
  expect tab.count(css(".doubt")) == 1
  tab.click("Looks right: ตากลม")
  expect tab.is_visible("No doubtful boundaries.")
  expect result(tab) == `<p title="ตากลม">นั่ง|ตา~<b>ก</b>|ลม</p>`
}

test "a name is counted where the reader sees it" {
  tab = open_unlocked(:template, `<img alt="บ้านสวนกาแฟ">บ้าน<b>สวน</b>กาแฟ บ้านสวนกาแ&#3615;`)
  expect tab.texts(css(".chip small")) == ["used 2 times"]
}

test "work that was saved before there were templates opens as Text, which keeps its format" {
  tab = open_blank_tab()
  tab.store(
    :local,
    "thai-line-breaks.work",
    `{"draft":{"text":"<b>ไปมาดี","choices":[[5,"join"]]},"names":[],"words":[]}`,
  )
  tab.store(:local, "thai-line-breaks.settings", `{"format":"plain","locks_words":false}`)
  tab.visit("/")
  expect tab.attribute("Text", "aria-pressed") == "true" and divided(tab) == "<b>ไปมา|ดี"
  tab.click("HTML template")
  expect result(tab) == "<b>ไป~มา|ดี" and tab.attribute("HTML", "aria-pressed") == "true"
  tab.click("Text")
  expect result(tab) == "<b>ไป~มา|ดี"
}

test "work that was saved with a boundary across a tag opens with it" {
  tab = open_blank_tab()
  tab.store(
    :local,
    "thai-line-breaks.work",
    `{"draft":{"text":"<p>โทร<b>ทัศน์</b>ไปมา</p>","choices":[[20,"join"]],`
      + `"bridges":[[9,{"from":6,"letters":["ร","ท"],"choice":"join"}]]},`
      + `"names":["บ้านสวนกาแฟ"],"words":[]}`,
  )
  tab.visit("/")
  for label in ["HTML template", "Lock every word"] { tab.click(label) }
  expect result(tab) == "<p>โทร~<b>ทัศน์</b>|ไป~มา</p>" and tab.is_visible("Clear 2 set by hand")
}

test "a name that has markup in it is warned of, and the preview lets it wrap" {
  tab = open_unlocked(:template, "Mali Cafe and Bakery ที่<i>บ้านสวนกาแฟ</i>")
  enter(tab, "Protected names", "Mali Cafe and Bakery")
  tab.click("180")
  wait(200ms)
  expect tab.count(css(".alert")) == 0 and tab.count(css("#prepared .cut")) == 0
  tab.type("Email copy", "Mali <b>Cafe</b> and Bakery บ้าน<b>สวน</b>กาแฟ")
  wait(200ms)
  expect tab.texts(css(".alert")) == ["บ้านสวนกาแฟ", "Mali Cafe and Bakery"].map(name => {
    "“{name}” has only its joiners in one place or more, since its span would enclose markup."
  })

  expect tab.count(css("#prepared .name")) == 2 and tab.count(css("#prepared .cut")) == 1
}

test "PHP's and ASP's tags get no marks in a template, and are ordinary copy in Text" {
  tab = open_unlocked(:template, `<p><?php echo $a->b . "ส่งฟรี"; ?></p><p>ส่งฟรี</p>`)
  expect result(tab) == `<p><?php echo $a->b . "ส่งฟรี"; ?></p><p>ส่ง|ฟรี</p>`
  tab.type("Email copy", `<p><% if (city == "เชียงใหม่และลำพูน") { %>ส่งฟรี<% } %></p>`)
  expect result(tab) == `<p><% if (city == "เชียงใหม่และลำพูน") { %>ส่ง|ฟรี<% } %></p>`
  expect tab.count(css(".alert")) == 0
  tab.click("Text")
  tab.type("Email copy", `<?= ส่งฟรี ?> <% ส่งฟรี %>`)
  expect result(tab) == `&lt;?= ส่ง|ฟรี ?&gt; &lt;% ส่ง|ฟรี %&gt;`
}

test "%%[ ends at ]%% in a template but at %% in Text, and a <% that never closes is copy" {
  tab = open_unlocked(:text, "%%[ a %% ส่งฟรี ]%%ส่งฟรี")
  expect result(tab) == "%%[ a %% ส่ง|ฟรี ]%%ส่ง|ฟรี"
  tab.click("HTML template")
  expect result(tab) == "%%[ a %% ส่งฟรี ]%%ส่ง|ฟรี"
  tab.type("Email copy", "<p>ลด <% ส่งฟรี</p>")
  expect result(tab) == "<p>ลด <% ส่ง|ฟรี</p>" and tab.count(css(".alert")) == 0
}

test "a template's result of over 100,000 bytes may be clipped by Gmail" {
  set_time_limit(120s)
  tab = open_unlocked(:template, "<!--{"ส่งฟรี\n".repeat(5_261)}xxxxxxxxxxxxxxx-->ไปมา")
  expect copy_result(tab).size == 100_000 and tab.count(css(".alert")) == 0
  tab.press_in("Email copy", "!")
  warning = "The result is over 100,000 bytes, so Gmail may clip it."
  expect tab.texts(css(".figures dd"))[2] == "100,001" and tab.texts(css(".alert")) == [warning]
  tab.click("Lock every word")
  expect tab.texts(css(".alert")) == ["{warning} Turn off “Lock every word” to make it smaller."]
  tab.click("Text")
  expect tab.count(css(".alert")) == 0
}

test "a name that was entered with two spaces is still found" {
  tab = open_unlocked(:template, "ไปมา  ดี")
  enter(tab, "Protected names", "ไปมา  ดี")
  expect result(tab) == "«ไป~มา  ~ดี»" and tab.texts(css(".chip small"))[1] == "used 1 time"
}

test "a name's one space matches two in a template, but not in Text" {
  tab = open_unlocked(:text, "ที่ชาไทย  ริมน้ำ")
  enter(tab, "Protected names", "ชาไทย ริมน้ำ")
  expect result(tab) == "ที่|ชา|ไทย  ริม|น้ำ" and tab.texts(css(".chip small"))[1] == "used 0 times"
  tab.click("HTML template")
  expect result(tab) == "ที่|«ชา~ไท~ย  ~ริ~ม~น้ำ»" and tab.texts(css(".chip small"))[1] == "used 1 time"
}

test "a name is protected where the copy has a no-break space" {
  (kind, space) = each(("HTML template", "&nbsp;"), ("HTML template", "&#160;"), ("Text", "\u{A0}"))
  (start, end) = if kind == "Text" { ("", "") } else { ("<p>", "</p>") }
  tab = open_unlocked(:template, "{start}ที่ชาไทย{space}ริมน้ำวันนี้{end}")
  tab.click(kind)
  enter(tab, "Protected names", "ชาไทย ริมน้ำ")
  expect result(tab).replace("~", "") == "{start}ที่|«ชาไทย{space}ริมน้ำ»|วันนี้{end}"
  expect tab.texts(css(".chip small"))[1] == "used 1 time"
}

// Each of these is a space, or a run of them, in a template.
const spaces: List<Text> = [
  " ",
  "\u{A0}",
  "&nbsp;",
  "&#160;",
  "&#xa0",
  "&NonBreakingSpace;",
  "&nbsp;\n  ",
  " &nbsp;&nbsp;",
]

test "however its space is typed, in the name or in a template, a name is held and counted" {
  tab = open_unlocked(:template, spaces.map(space => "<p>ที่ชาไทย{space}ริมน้ำ</p>").join(""))
  enter(tab, "Protected names", each("ชาไทย ริมน้ำ", "ชาไทย\u{A0}ริมน้ำ", "ชาไทย \u{A0}ริมน้ำ"))
  expect result(tab).replace("~", "") == spaces.map(space => "<p>ที่|«ชาไทย{space}ริมน้ำ»</p>").join("")
  expect tab.texts(css(".chip small"))[1] == "used {spaces.size} times"
}

test "a template of sixty thousand characters can be edited" {
  set_time_limit(120s)
  spacer =
    "<tr>\n  <td style=\"padding:0 24px\"><img src=\"\{\{ logo }}\" alt=\"ส่งฟรี\"></td>\n</tr>\n"
  tab = open_unlocked(
    :template,
    "{spacer.repeat(7)}<p>นั่งตา<b>กลม</b>ที่บ้านสวนกาแฟวันนี้</p>\n".repeat(100),
  )
  tab.click(css("#prepared .paragraph:last-child [aria-label='Split ตา from ก']"))
  tab.press_in("Email copy", "ctrl+home")
  press_in_copy(tab, "< p > ไ ป ม า")
  expect tab.value("Email copy").char_count() > 60_000
  shown = divided_lines(tab)
  expect shown.size == 101 and shown[0] == "ไป|มา"
  expect shown[100] == "นั่ง|ตา|กลม|ที่|บ้านสวนกาแฟ|วันนี้"
}
