# Reviews

Since these were written, bugs 1 to 4 have been fixed. So have `<%…%>` in question 1, `<del>` in
question 3, `&nbsp;` in question 7 and the missing brace in question 8. The owner left the other points
as they are, and README.md gives each as a limit.

## 2027-01-09, of 6e3535c

I drove the built page in Chromium, with real keys and the real clipboard, and drew the copied HTML by
itself. No mail program was tried. Below, | is a break point, ~ is a joiner, and "Lock every word" is
off.

These showed no fault:

- 900 generated pairs in well-nested inline tags, comments and names. Each held, in the preview and in
  the copied HTML.
- 500 generated texts and 400 templates, many of them broken. Each came back as typed. In the texts,
  no break point parted a vowel or fell in a name, and with the lock on, Chromium cut no word.
- 25 runs of 70 random edits, cuts, pastes, ticks and switches, each undone to its start.
- Two tabs, reloading, Ctrl+Z on a Thai keyboard, and names that differ only in a tone mark or capitals.
- A template with a 1 MB picture in it takes a second a key. With one of 4 MB, the page says that it
  couldn't save.

### Bugs, worst first

**1. Pasting a new version can move a boundary to another phrase, with no warning.**

- *Input.* Type the two lines `สวัสดีค่ะ` and `เปิดตัวโทรทัศน์รุ่นใหม่`, and join โทร|ทัศน์ by hand. Select
  all, and paste the same two lines with `เปิดตัวโทรทัศน์จอใหญ่` as a new line between them.
- *Right answer.* The last line is still `เปิดตัว|โทร~ทัศน์|รุ่น|ใหม่`. It wasn't edited, and SPEC.md says
  that boundaries survive edits elsewhere. README.md says that one follows its phrase if eight letters
  on each side tell it from any other, as they do here.
- *What it did.* The new line has the join. The untouched one is `เปิดตัว|โทร|ทัศน์|รุ่น|ใหม่`, with the
  break shown as sure and nothing to check. It's the same after Clear and paste, and in a template with
  each line in a `<p>`.
- *Also,* when a new line ends like the old one. Paste `สวัสดีครับ`, `เปิดตัวโทรทัศน์รุ่นใหม่`,
  `ขอแนะนำตัวโทรทัศน์รุ่นใหม่` and `ขอบคุณค่ะ` over `สวัสดีค่ะ`, the joined line and `ขอบคุณค่ะ`. The join goes
  to the third line.
- *Also,* when two lines trade places. Settle `ขอให้ทุกคนตากลมริมแม่น้ำ` as ตาก|ลม and
  `ขอให้ทุกคนตากลมโตสดใส` as ตา|กลม, and paste them over in the other order. They come out as
  `ตาก|ลม|โต` and `ตา|กลม|ริม`. Both are wrong, and both are shown as set by hand.

**2. A name that has a comma isn't protected when it's typed as README.md says.**

- *Input.* The copy is `ที่ร้านชา, กาแฟและขนมวันนี้`. In "Protected names", type
  `"ร้านชา, กาแฟและขนม"` with its double quotes, and press Enter.
- *Right answer.* The name is ร้านชา, กาแฟและขนม, and it stays whole. README.md says "Type one that has
  a comma in double quotes."
- *What it did.* The name is saved with its quotes, and is "used 0 times". The result is
  `ที่|ร้าน|ชา, กาแฟ|และ|ขนม|วันนี้`, with three break points in the name and no span. Pasting it, alone or in
  a list, does the same. Without the quotes it becomes two names, as does `Steins;Gate`. Selecting it
  in the copy and pressing Protect does work.

**3. In a styled template, holding a pair can scramble the sentence or force the break.**

- *Input.* The template `<div style="display:flex">เพียงสั่งเครื่องดื่มครบ 200 บาท รับฟรี</div>`, with the
  result drawn 200 px wide. The lock is on.
- *Right answer.* It reads in the order typed, with บาท after 200. The ticket says that no line of the
  copied HTML ends between them. README.md says that styles aren't read, but not that the result can be
  worse than the template was.
- *What it did.* The sentence is in two columns. Its first line reads "เพียงสั่งเครื่องดื่ม บาท รับ", and its
  second "ครบ 200 ฟรี". The preview looks right and says "No word cut", and there's no warning.
- *Also,* the button `<a style="display:inline-flex">ลด 200 บาท</a>` loses its space, and reads ลด 200บาท.
- *Also,* `<style>.promo span{display:block}</style><p class="promo">ลด 200 บาท</p>` has บาท on a new
  line at all 281 widths from 120 to 400 px. As typed, it has at none.

### For the owner to decide

README.md allows each of these, but each could hurt. None has a warning unless it says so.

1. **Should a merge tag of another kind be spared?** In a template,
   `<% if (city == "เชียงใหม่และลำพูน") { %>` gets marks inside its string, so the condition would never
   be true. So do `%ชื่อลูกค้า%` and, in Text, a `{{…}}` that runs over two lines.
2. **Should more links be found?** `shop.cafe/ส่งฟรี`, `mailto:hi@shop.com?subject=สอบถามราคา` and
   `hi@ร้านกาแฟ.ไทย` each get a break point, which changes the address.
3. **Should these pairs be held, or warned of?** A line can end before บาท in each.
   - `<del>500</del> บาท`, a usual way to show an old price.
   - `<span style="display:inline-block">200</span> บาท` and the badly nested
     `<span><b>200</span> บาท`. The preview shows both as held.
   - `{ลด 200 บาท}`, which is taken for a merge tag.
   - `ลด200บา`, split by hand after 200 and then corrected to บาท, which gives `200|บาท`.
4. **Should a pair in a `<pre>` be left alone?** Its span turns a line break or a run of spaces into one
   space, so the email's columns and lines change.
5. **Should the prepared column hold pairs when "Plain text" is chosen?** The ticket says that it always
   does. It breaks before บาท at 41 widths of the ticket's example, though the page does warn.
6. **With the lock off, should a syllable still get joiners?** Chromium then cuts 160 of the 1,429
   built-in words, some inside a vowel, as in สต็/อก and ออ/เด/อร์. The preview does count such a cut.

## 2027-01-09, second review, of 1ad996f

The code is as it was above, so those bugs and questions are still open, and the numbers go on from
theirs. I drove the built page in Chromium, and looked mostly at the dictionary's fields, the other
ways to edit, and real Thai. No other browser or mail program was tried. The notation is the same, and
the lock is off.

These showed no fault:

- 2,949 lines of real Thai that have no pair. Each gave the result that it gave before the ticket, as
  plain text, as HTML and as a template, with the lock on and off.
- A real list of 25,110 words, pasted into "Your words". None of them then had a break point in it. A
  list that long takes five seconds to paste, and copy of 40,000 letters takes a quarter second a key.
- 120 generated texts with names, drawn at 94 widths. Lines could end at the same places in the
  prepared column and in the result. 104 pairs beside a name, a link or inline tags all held.
- "Looks right" on 486 doubts moved no break point. The middle of each tick in the example hits that
  tick, even with "Every gap" on.
- Dragging text, composing it with an input method, emoji, correcting a name in its field, and typing,
  cutting or replacing a tag in a gap that was joined by hand. Also a phone's width, in dark mode.

### Bugs, worst first

**4. After a change in a dictionary field, Ctrl+Z takes back an edit to the copy instead.**

- *Input.* The copy is `บ้านสวนกาแฟลด 200 บาท`, with บ้านสวนกาแฟ protected. Select the 2 and type 3.
  Click the × on the name, as if by mistake, and press Ctrl+Z.
- *Right answer.* The name is protected again, and the price is still 300. README.md says that
  "Ctrl+Z undoes any change to the copy, the ticks or the dictionary", and the name was the last change.
- *What it did.* The price went back to 200, and the name stayed removed. The result is
  `บ้าน|สวน|กาแฟ|ลด 200 บาท`, with no warning. A second Ctrl+Z brings back the 300, and a third the name,
  but only if she notices before the page is reloaded.
- *Also,* paste `ลดราคาทีรามิสุ` over the example, paste the two lines `ทีรามิสุ` and `ครัวซองต์` into
  "Your words", and press Ctrl+Z. The words stay, and her whole copy is replaced by the example. Typing
  a name and pressing Enter does the same, at the second Ctrl+Z.
- *Also,* if the copy hasn't been edited since the page was opened, Ctrl+Z after the × does nothing.

**5. The browser's own Undo brings text back without its boundaries.**

- *Input.* Type `เปิดตัวโทรทัศน์รุ่นใหม่`, and join โทร|ทัศน์ by hand. Select the line and press Delete. Then
  choose Undo from the right-click or Edit menu. (I sent the command that those menus send.)
- *Right answer.* `เปิดตัว|โทร~ทัศน์|รุ่น|ใหม่`, as the page's Undo button gives. The delete was undone, so
  nothing that she set should have changed.
- *What it did.* `เปิดตัว|โทร|ทัศน์|รุ่น|ใหม่`, with the wrong break shown as sure and nothing to check. It's
  the same in a template. It also happens if she cuts the line, and presses Ctrl+Z while the focus is in
  "Protected names".

### For the owner to decide

README.md allows each of these, but each could hurt. None has a warning unless it says so.

7. **Should a name match when it only looks the same?** Each of these goes unprotected. The only sign
   is the count beside the name, which isn't 0 if the name is also there as it was entered.
   - In a template, `ชาไทย&nbsp;ริมน้ำ` for the name ชาไทย ริมน้ำ, which gives `ชา|ไทย&nbsp;ริม|น้ำ`. That's
     how a developer would already have tried to hold a name. Also `Caf&eacute; Amazon` for Café Amazon.
   - แ typed as เ twice, or ำ as U+0E4D and า. บ้านสวนกาเเฟ gets the sure break บ้าน|สวน, though the rest
     of it is doubted. `2 เเก้ว` isn't held as a pair either.
8. **Should a merge tag that has markup in it be warned of?** If a `}` is left off `{{name}}` in a
   template, all up to the next `}}` is one tag, however many paragraphs on. None of it gets marks, its
   pairs aren't held, and the preview says "No word cut", though it does show the markup.
9. **Should a removed boundary come back in another word?** Settle `นั่งตากลมริมน้ำ` as ตาก|ลม, delete
   ตากลม, and paste `ตากล้อง` on another line. It's split as ตาก|ล้อง, and that's shown as set by hand.
   Without the earlier delete, it's ตา|กล้อง.
10. **Should boundaries outlive these two ways of working?** In both, โทร|ทัศน์ is a sure break again.
    - Moving a line by copying it, pasting it, and only then deleting the old one.
    - Pasting the page's own result over the copy, and pressing "Remove marks".
11. **Should a link that begins with a merge tag be found?** Written out in the copy,
    `{{base_url}}/สินค้าใหม่` gets a break point, which changes the address. So does `ร้านกาแฟ.com/ส่งฟรี`,
    though its host has a usual ending. See question 2.
