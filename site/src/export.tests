import test_tabs { css, open_tab, wait }
import ./copier { Copier }
import ./helpers { noted_plain }
import ./page_helpers {
  copy_result, divided, enter, open_unlocked, open_with, paste_over, result, tick,
}

with test_tabs

test "the HTML that's copied is what the figures count, and what's shown" {
  tab = open_with("ชิม<มะลิ>วันนี้ดี")
  enter(tab, "Protected names", "มะลิ")
  expected = `ชิ&#8288;ม&lt;<span style="white-space:nowrap;display:contents!important">มะ&#8288;ลิ</span>&gt;วั&#8288;น&#8288;นี้&#8203;ดี`
  expect copy_result(tab) == expected
  expect tab.is_visible("Copied, with 1 break point.")
  expect tab.texts(css(".figures div")) == ["Break points 1", "Joiners 4", "Bytes {expected.size}"]
  tab.click("Show it")
  expect tab.has_text(css("#code"), expected)
}

test "plain text follows the ticks and the lock" {
  tab = open_with("นั่งตากลมวันนี้")
  tab.click("Plain text")
  tab.click(tick("Split ตา from ก"))
  expect result(tab) == "นั่~ง|ตา|ก~ล~ม|วั~น~นี้"
  tab.click("Lock every word")
  expect result(tab) == "นั่ง|ตา|กลม|วันนี้"
  expect tab.texts(css(".figures dd")) == ["3", "0", "54"]
  tab.click("Show it")
  expect noted_plain(tab.value("Prepared text")) == "นั่ง|ตา|กลม|วันนี้"
}

test "taking the marks out of the copied example gives back what was typed" {
  tab = open_tab("/")
  tab.click("Plain text")
  expect copy_result(tab).replace("\u{200B}", "").replace("\u{2060}", "") == tab.value("Email copy")
}

const space_in_name =
  "Plain text can't stop a break at the space in “Mali Cafe”. Use HTML to keep it whole."

test "a name with a space gets a warning in plain text, if it's used" {
  tab = open_with("ที่ Mali Cafe")
  enter(tab, "Protected names", "Mali Cafe")
  enter(tab, "Protected names", "Not Used")
  expect tab.count(css(".alert")) == 0
  tab.click("Plain text")
  expect tab.texts(css(".alert")) == [space_in_name]
}

test "that warning goes by the copy's space, whichever kind the name has" {
  tab = open_with("ที่ Mali\u{A0}Cafe")
  enter(tab, "Protected names", each("Mali Cafe", "Mali\u{A0}Cafe"))
  tab.click("Plain text")
  expect tab.count(css(".alert")) == 0 and tab.texts(css(".chip small"))[1] == "used 1 time"
  tab.type("Email copy", "ที่ Mali Cafe")
  expect tab.count(css(".alert")) == 1 and tab.texts(css(".chip small"))[1] == "used 1 time"
}

const name_in_link =
  "Plain text can't stop a break in “บ้านสวนกาแฟ”, since it's within a link or a merge tag. "
    + "Use HTML to keep it whole, or end the link with a space."

test "a name within a link gets a span in HTML, and a warning in plain text" {
  tab = open_with("www.a.example/บ้านสวนกาแฟ")
  expect copy_result(tab)
    == `<span style="white-space:nowrap;display:contents!important">www.a.example/บ้านสวนกาแฟ</span>`
  expect tab.count(css(".alert")) == 0
  tab.click("Plain text")
  expect copy_result(tab) == "www.a.example/บ้านสวนกาแฟ"
  expect tab.texts(css(".alert")) == [name_in_link]
}

test "a condition is copied as it was typed, and the copy around it is escaped" {
  tab = open_unlocked(:text, `{% if points > 100 %}ส่งฟรี{% endif %} A & B {<b>}`)
  expect copy_result(tab) == `{% if points > 100 %}ส่ง&#8203;ฟรี{% endif %} A &amp; B {&lt;b&gt;}`
}

test "tags are copied unchanged in both forms, and the page shows them as text" {
  tags = `{{> footer}} *|IF:POINTS < 5|* %%[ IF @a < 5 THEN ]%% {{<b>x</b>}}`
  tab = open_unlocked(:text, tags)
  tab.click("Show it")
  expect copy_result(tab) == tags and tab.has_text(css("#code"), tags)
  expect divided(tab) == tags and tab.texts(css("#untouched")) == [tags]
  expect tab.count(css("b")) == 0
  tab.click("Plain text")
  expect copy_result(tab) == tags
}

test "a tag within a link is copied as it was typed, and the rest of the link is escaped" {
  tab = open_unlocked(:text, `https://shop.co.th/?a=1&b={{ x | default: "A&B" }}`)
  expect copy_result(tab) == `https://shop.co.th/?a=1&amp;b={{ x | default: "A&B" }}`
}

const name_in_merge_tag = "“บ้านสวนกาแฟ” is within a merge tag, and can't be held on one line there."

test "a name in a condition gets no span, and both forms warn of it" {
  tab = open_unlocked(:text, `{% if shop == "บ้านสวนกาแฟ" %}ส่งฟรี{% endif %}`)
  expect copy_result(tab) == `{% if shop == "บ้านสวนกาแฟ" %}ส่ง&#8203;ฟรี{% endif %}`
  expect tab.texts(css(".alert")) == [name_in_merge_tag]
  tab.click("Plain text")
  expect tab.texts(css(".alert")) == [name_in_merge_tag]
}

test "plain text only advises HTML for a name that HTML can hold" {
  tab = open_unlocked(:text, `{{ "Mali Cafe" }}`)
  enter(tab, "Protected names", "Mali Cafe")
  tab.click("Plain text")
  in_merge_tag = "“Mali Cafe” is within a merge tag, and can't be held on one line there."
  expect tab.texts(css(".alert")) == [in_merge_tag]
  tab.type("Email copy", `[[Mali Cafe]] Mali Cafe`)
  expect tab.texts(css(".alert")) == [space_in_name, in_merge_tag]
}

test "a name between two tags has a span to itself, and no warning" {
  tab = open_unlocked(:text, `{% if a %}บ้านสวนกาแฟ{% endif %}`)
  expect copy_result(tab).replace("&#8288;", "")
    == `{% if a %}<span style="white-space:nowrap;display:contents!important">บ้านสวนกาแฟ</span>{% endif %}`
  expect tab.count(css(".alert")) == 0
  tab.click("Plain text")
  expect tab.count(css(".alert")) == 0
}

test "marks in pasted copy are pointed out, and removing them keeps the hand-set boundaries" {
  tab = open_with("")
  tab.paste("Email copy", "บ้าน\u{200B}สวน\u{2060}กาแฟนั่งตากลม")
  tab.click(tick("Split ตา from ก"))
  expect tab.has_text(css(".old-marks"), "already has 2 invisible marks")
  tab.click("Remove marks")
  expect tab.value("Email copy") == "บ้านสวนกาแฟนั่งตากลม" and tab.count(css(".old-marks")) == 0
  expect divided(tab) == "บ้านสวนกาแฟ|นั่ง|ตา|กลม"
}

test "Ctrl+Enter protects a name that has just been typed" {
  tab = open_with("ที่ลมทะเล")
  tab.click("Plain text")
  tab.type("Protected names", "ลมทะเล")
  tab.press("ctrl+enter")
  expect tab.copied().map(text => noted_plain(text)) == "ที่|ล~ม~ทะ~เล"
}

test "the shortcut copies what the button does, whichever field is being typed in" {
  field = each("Email copy", "Protected names", "Your words")
  tab = open_with("ที่ลมทะเล")
  tab.type(field, "ลมทะเล")
  tab.press("ctrl+enter")
  by_shortcut = tab.copied()
  expect by_shortcut == copy_result(tab)
}

test "a number and its unit get a joiner in both forms, whether or not the lock is on" {
  tab = open_unlocked(:text, "ลด200บาททันที")
  tab.click(each("HTML", "Plain text"))
  expect result(tab) == "ลด|200~บาท|ทันที" and tab.texts(css(".figures dd"))[..2] == ["2", "1"]
  expect noted_plain(tab.texts(css("#prepared"))[0]) == "ลด|200~บาท|ทันที"
  expect tab.is_visible("No doubtful boundaries.") and tab.count(css(".alert")) == 0
  tab.click("Lock every word")
  expect result(tab) == "ล~ด|200~บา~ท|ทั~น~ที"
  tab.click("Lock every word")
  tab.type("Email copy", "ลด๒๐๐บาท")
  expect result(tab) == "ลด|๒๐๐~บาท"
  tab.type("Email copy", "ส่งฟรี3วันแรก")
  expect result(tab) == "ส่ง|ฟรี|3~วัน|แรก"
}

const pairs_at_risk =
  "Plain text can't stop a break at the space between a number and its unit, or before ๆ. "
    + "HTML would hold them together."

test "HTML holds a pair's space, and plain text has one warning however many there are" {
  tab = open_unlocked(:text, "เพียงสั่งเครื่องดื่มครบ 200 บาท รับฟรี 1 แก้ว")
  tab.click("Plain text")
  expect result(tab) == "เพียง|สั่ง|เครื่องดื่ม|ครบ 200 บาท รับ|ฟรี 1 แก้ว"
  expect tab.texts(css(".alert")) == [pairs_at_risk]
  tab.click("HTML")
  expect result(tab) == "เพียง|สั่ง|เครื่องดื่ม|ครบ 200« »บาท รับ|ฟรี 1« »แก้ว"
  expect tab.count(css(".alert")) == 0
  tab.type("Email copy", "ราคา 1,290 บาท เปิด 10.30 น. ทุกวัน ส่งฟรี 3 วันแรก")
  expect result(tab) == "ราคา 1,290« »บาท เปิด 10.30« »น. ทุก|วัน ส่ง|ฟรี 3« »วัน|แรก"
  tab.type("Email copy", "กาแฟร้านนี้อร่อยมาก ๆ เลย")
  expect result(tab) == "กาแฟ|ร้าน|นี้|อร่อย|มาก« »ๆ เลย"
  tab.click("Plain text")
  expect tab.texts(css(".alert")) == [pairs_at_risk]
}

test "plain text has its warnings in order, and HTML has only the one about a merge tag" {
  tab = open_unlocked(:text, `Mali Cafe ลด 200 บาท www.shop.co.th/บ้านสวนกาแฟ {{บ้านสวนกาแฟ}}`)
  enter(tab, "Protected names", "Mali Cafe")
  expect result(tab) == `«Mali ~Cafe» ลด 200« »บาท «www.shop.co.th/บ้านสวนกาแฟ» {{บ้านสวนกาแฟ}}`
  expect tab.texts(css(".alert")) == [name_in_merge_tag]
  tab.click("Plain text")
  expect tab.texts(css(".alert")) == [space_in_name, pairs_at_risk, name_in_link, name_in_merge_tag]
}

test "copy that has no pair outside a merge tag gets nothing for one, and no warning" {
  tab = open_unlocked(:text, "")
  tab.click(each("HTML", "Plain text"))
  for expected in [
    "รับ|2|กล่อง",
    "รับ 2 กล่อง",
    "สอง|ร้อย|บาท",
    "บาท 200",
    `{{price}} บาท`,
    "200  บาท",
    "200\nบาท",
    `{{ 200 บาท }}`,
  ] {
    paste_over(tab, expected.replace("|", ""))
    expect result(tab).replace("<br>\n", "\n") == expected and tab.count(css(".alert")) == 0
  }
}

test "a split by hand that comes to lie in a pair counts until it's given back" {
  tab = open_unlocked(:text, "200บา")
  tab.click(tick("Join 200 and บา"))
  tab.press("enter")
  tab.press_in("Email copy", "ctrl+end")
  tab.press("ท")
  expect result(tab) == "200|บาท"
  tab.press_in(tick("Join 200 and บาท"), "delete")
  expect result(tab) == "200~บาท"
}

type RefusingCopier {}

RefusingCopier is Copier {
  fn copy_text(self, _text: Str) -> Copier.copy_text { :refused }
}

test "if the browser refuses to copy, the page says so and shows the result"
    with Copier = RefusingCopier {} {
  tab = open_unlocked(:text, "ส่งฟรี")
  tab.resize(390, 700)
  expect tab.count(css("#code")) == 0
  tab.click("Copy result")
  expect tab.is_visible("This browser wouldn't copy it. Select the result and copy it by hand.")
  expect not tab.has_text(css("body"), "Copied")
  expect tab.has_text(css("#code"), "ส่ง&#8203;ฟรี")
  wait(1s)
  expect 0.0 <= tab.bounding_box(css("#code")).y < 700.0
}

test "there's nothing to copy until something is typed" {
  expect open_with("").is_disabled("Copy result")
}

test "the lock is followed by the HTML and by the preview" {
  tab = open_with("วันนี้ดี")
  expect noted_plain(tab.texts(css("#prepared"))[0]) == "วั~น~นี้|ดี"
  tab.click("Lock every word")
  expect noted_plain(tab.texts(css("#prepared"))[0]) == "วันนี้|ดี"
  expect copy_result(tab) == "วันนี้&#8203;ดี"
}
