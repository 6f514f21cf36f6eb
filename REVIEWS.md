# Reviews

## 2027-01-09, of 6e3535c

I drove the built page in Chromium, with real keys and the real clipboard, and drew the copied HTML by
itself. No mail program was tried. Below, | is a break point, ~ is a joiner, and "Lock every word" is
off.

These showed no fault:

- 900 generated pairs in well-nested inline tags, comments and names. Each held, in the preview and in
  the copied HTML.
- 500 generated texts and 400 templates, many of them broken. Each came back as typed. In the texts,
  no break point parted a vowel or fell in a name, and with the lock on, Chromium cut no word.
- 25 runs of 70 random edits, cuts, pastes, ticks and switches, each undone to its start.
- Two tabs, reloading, Ctrl+Z on a Thai keyboard, and names that differ only in a tone mark or capitals.
- A template with a 1 MB picture in it takes a second a key. With one of 4 MB, the page says that it
  couldn't save.

### Bugs, worst first

**1. Pasting a new version can move a boundary to another phrase, with no warning.**

- *Input.* Type the two lines `สวัสดีค่ะ` and `เปิดตัวโทรทัศน์รุ่นใหม่`, and join โทร|ทัศน์ by hand. Select
  all, and paste the same two lines with `เปิดตัวโทรทัศน์จอใหญ่` as a new line between them.
- *Right answer.* The last line is still `เปิดตัว|โทร~ทัศน์|รุ่น|ใหม่`. It wasn't edited, and SPEC.md says
  that boundaries survive edits elsewhere. README.md says that one follows its phrase if eight letters
  on each side tell it from any other, as they do here.
- *What it did.* The new line has the join. The untouched one is `เปิดตัว|โทร|ทัศน์|รุ่น|ใหม่`, with the
  break shown as sure and nothing to check. It's the same after Clear and paste, and in a template with
  each line in a `<p>`.
- *Also,* when a new line ends like the old one. Paste `สวัสดีครับ`, `เปิดตัวโทรทัศน์รุ่นใหม่`,
  `ขอแนะนำตัวโทรทัศน์รุ่นใหม่` and `ขอบคุณค่ะ` over `สวัสดีค่ะ`, the joined line and `ขอบคุณค่ะ`. The join goes
  to the third line.
- *Also,* when two lines trade places. Settle `ขอให้ทุกคนตากลมริมแม่น้ำ` as ตาก|ลม and
  `ขอให้ทุกคนตากลมโตสดใส` as ตา|กลม, and paste them over in the other order. They come out as
  `ตาก|ลม|โต` and `ตา|กลม|ริม`. Both are wrong, and both are shown as set by hand.

**2. A name that has a comma isn't protected when it's typed as README.md says.**

- *Input.* The copy is `ที่ร้านชา, กาแฟและขนมวันนี้`. In "Protected names", type
  `"ร้านชา, กาแฟและขนม"` with its double quotes, and press Enter.
- *Right answer.* The name is ร้านชา, กาแฟและขนม, and it stays whole. README.md says "Type one that has
  a comma in double quotes."
- *What it did.* The name is saved with its quotes, and is "used 0 times". The result is
  `ที่|ร้าน|ชา, กาแฟ|และ|ขนม|วันนี้`, with three break points in the name and no span. Pasting it, alone or in
  a list, does the same. Without the quotes it becomes two names, as does `Steins;Gate`. Selecting it
  in the copy and pressing Protect does work.

**3. In a styled template, holding a pair can scramble the sentence or force the break.**

- *Input.* The template `<div style="display:flex">เพียงสั่งเครื่องดื่มครบ 200 บาท รับฟรี</div>`, with the
  result drawn 200 px wide. The lock is on.
- *Right answer.* It reads in the order typed, with บาท after 200. The ticket says that no line of the
  copied HTML ends between them. README.md says that styles aren't read, but not that the result can be
  worse than the template was.
- *What it did.* The sentence is in two columns. Its first line reads "เพียงสั่งเครื่องดื่ม บาท รับ", and its
  second "ครบ 200 ฟรี". The preview looks right and says "No word cut", and there's no warning.
- *Also,* the button `<a style="display:inline-flex">ลด 200 บาท</a>` loses its space, and reads ลด 200บาท.
- *Also,* `<style>.promo span{display:block}</style><p class="promo">ลด 200 บาท</p>` has บาท on a new
  line at all 281 widths from 120 to 400 px. As typed, it has at none.

### For the owner to decide

README.md allows each of these, but each could hurt. None has a warning unless it says so.

1. **Should a merge tag of another kind be spared?** In a template,
   `<% if (city == "เชียงใหม่และลำพูน") { %>` gets marks inside its string, so the condition would never
   be true. So do `%ชื่อลูกค้า%` and, in Text, a `{{…}}` that runs over two lines.
2. **Should more links be found?** `shop.cafe/ส่งฟรี`, `mailto:hi@shop.com?subject=สอบถามราคา` and
   `hi@ร้านกาแฟ.ไทย` each get a break point, which changes the address.
3. **Should these pairs be held, or warned of?** A line can end before บาท in each.
   - `<del>500</del> บาท`, a usual way to show an old price.
   - `<span style="display:inline-block">200</span> บาท` and the badly nested
     `<span><b>200</span> บาท`. The preview shows both as held.
   - `{ลด 200 บาท}`, which is taken for a merge tag.
   - `ลด200บา`, split by hand after 200 and then corrected to บาท, which gives `200|บาท`.
4. **Should a pair in a `<pre>` be left alone?** Its span turns a line break or a run of spaces into one
   space, so the email's columns and lines change.
5. **Should the prepared column hold pairs when "Plain text" is chosen?** The ticket says that it always
   does. It breaks before บาท at 41 widths of the ticket's example, though the page does warn.
6. **With the lock off, should a syllable still get joiners?** Chromium then cuts 160 of the 1,429
   built-in words, some inside a vowel, as in สต็/อก and ออ/เด/อร์. The preview does count such a cut.
