// Each run of letters that flagged gaps tie together.
fn stretches(letters: [Char], flags: [Bool]) -> List<Text> {
  var found = List<Text>()
  for gap in 1..letters.size {
    if not flags[gap] { continue }
    if not flags[gap - 1] { found.push(Text.from_chars([letters[gap - 1]])) }
    found[found.size - 1].push_char(letters[gap])
  }

  found
}

fn names_in(text: Str, names: [Text]) -> List<Text> {
  letters = text.char_list()
  stretches(letters, name_gaps(letters, names, tag_gaps(letters)))
}

fn verbatim_in(text: Str) -> List<Text> {
  stretches(text.char_list(), verbatim_gaps(text.char_list()))
}

test "a name is found each time, even twice in a row" {
  expect names_in("บ้านสวนบ้านสวนและ Mali Cafe", ["บ้านสวน", "Mali Cafe", ""])
    == ["บ้านสวน", "บ้านสวน", "Mali Cafe"]
}

test "names that overlap are held as one" {
  expect names_in("ที่บ้านสวนกาแฟนะ", ["บ้านสวน", "สวนกาแฟ"]) == ["บ้านสวนกาแฟ"]
}

test "a link with a path runs to the next space" {
  expect verbatim_in("ดูที่HTTPS://a.example/เมนูใหม่ หรือwww.b.example")
    == ["HTTPS://a.example/เมนูใหม่", "www.b.example"]
}

test "a link with no path ends with its host" {
  for link in ["www.shop.co.th", "https://www.shop.example", "HTTP://a-b.example:8080"] {
    for following in ["ได้เลย", ")ได้เลย", "👈ได้เลย", ",ได้เลย/ฟรี", " ได้เลย", ""] {
      expect verbatim_in("ดูที่{link}{following}") == [link]
    }
  }
}

test "a link goes on through a query, a tag or a host in Thai" {
  for link in [
    "www.a.example?q=เมนูใหม่",
    "www.a.example#เมนูใหม่",
    `www.a.example{{path}}/เมนูใหม่`,
    "www.a.example*|PATH|*/เมนูใหม่",
    "www.a.example%%path%%/เมนูใหม่",
    "www.ร้านกาแฟ.example",
    "https://www.shopร้านกาแฟ.example",
    "https://a.b-ร้านกาแฟ.example",
    "https://shop.ร้านกาแฟ.ไทย",
  ] {
    expect verbatim_in("ดูที่{link} ได้เลย") == [link]
  }
}

test "a link needs no www if its host has a usual ending" {
  expect verbatim_in("ที่bit.ly/โปรใหม่ Mali.CO.THได้เลย mali.com.ได้เลย")
    == ["bit.ly/โปรใหม่", "Mali.CO.TH", "mali.com."]
  expect verbatim_in("Dr.Pong/ร้านยา 20sq.ft/ห้อง 1.ซื้อ 2.5/ชิ้น .com/ร้าน @mali.shop/ร้าน") == []
}

test "a footnote's star, or another link, isn't more of a host" {
  expect verbatim_in("mali.com*ตามเงื่อนไข www.a.exampleหรือwww.b.exampleถึง31ธ.ค.")
    == ["mali.com", "www.a.example", "www.b.example"]
}

test "a space in a tag doesn't end the link that it's in" {
  link = `www.a.example/{{ ชื่อลูกค้า }}/เมนูใหม่`
  expect verbatim_in("ที่{link} นะ") == [link]
}

test "a link within a tag doesn't reach past the tag's end" {
  expect verbatim_in(`{{www.a.example/x}}ได้เลย`) == [`{{www.a.example/x}}`]
}

test "merge tags are found in each style" {
  expect verbatim_in(`คุณ{{ ชื่อเล่น }}มี{แต้ม}ที่*|สาขา|*ถึง%%วันที่%%นะ`)
    == [`{{ ชื่อเล่น }}`, `{แต้ม}`, "*|สาขา|*", "%%วันที่%%"]
}

fn exact_in(text: Str) -> List<Text> { stretches(text.char_list(), exact_gaps(text.char_list())) }

test "an exact tag is found among braces, but no other braces are exact" {
  expect exact_in(`{a {% b > "}" %} {"c": [[d]]} {e} {%f} {{g}`) == [`{% b > "}" %}`, "[[d]]"]
  expect verbatim_in(`คุณ{%ชื่อ}นะ`) == [`{%ชื่อ}`]
}

test "the end of one tag doesn't begin another" {
  expect exact_in("%%a%%<b>%%c%% *|d|*|<i>|*") == ["%%a%%", "%%c%%", "*|d|*"]
}

test "a tag that isn't closed on its line is ordinary text" {
  expect verbatim_in("ลด 50%% คุณ\{\{ชื่อ\nเล่น}}") == []
}

test "an email address is found, but not a handle" {
  expect verbatim_in("ส่งถึงhi@Mali-Cafe.exampleหรือ @mali.cafe") == ["hi@Mali-Cafe.example"]
}
