import ./helpers { flagged_runs }

fn verbatim_in(text: Str) -> List<Text> {
  flagged_runs(text.char_list(), verbatim_gaps(text.char_list()))
}

test "a link with a path runs to the next space" {
  expect verbatim_in("ดูที่HTTPS://a.example/เมนูใหม่ หรือwww.b.example")
    == ["HTTPS://a.example/เมนูใหม่", "www.b.example"]
}

test "a link with no path ends with its host" {
  for link in ["www.shop.co.th", "https://www.shop.example", "HTTP://a-b.example:8080"] {
    for following in ["ได้เลย", ")ได้เลย", "👈ได้เลย", ",ได้เลย/ฟรี", " ได้เลย", ""] {
      expect verbatim_in("ดูที่{link}{following}") == [link]
    }
  }
}

test "a link goes on through a query, a tag or a host in Thai" {
  for link in [
    "www.a.example?q=เมนูใหม่",
    "www.a.example#เมนูใหม่",
    `www.a.example{{path}}/เมนูใหม่`,
    "www.a.example*|PATH|*/เมนูใหม่",
    "www.a.example%%path%%/เมนูใหม่",
    "www.ร้านกาแฟ.example",
    "https://www.shopร้านกาแฟ.example",
    "https://a.b-ร้านกาแฟ.example",
    "https://shop.ร้านกาแฟ.ไทย",
  ] {
    expect verbatim_in("ดูที่{link} ได้เลย") == [link]
  }
}

test "a link needs no www if its host has a usual ending" {
  expect verbatim_in("ที่bit.ly/โปรใหม่ Mali.CO.THได้เลย mali.com.ได้เลย")
    == ["bit.ly/โปรใหม่", "Mali.CO.TH", "mali.com."]
  expect verbatim_in("Dr.Pong/ร้านยา 20sq.ft/ห้อง 1.ซื้อ 2.5/ชิ้น .com/ร้าน @mali.shop/ร้าน") == []
}

test "a footnote's star, or another link, isn't more of a host" {
  expect verbatim_in("mali.com*ตามเงื่อนไข www.a.exampleหรือwww.b.exampleถึง31ธ.ค.")
    == ["mali.com", "www.a.example", "www.b.example"]
}

test "a space in a tag doesn't end the link that it's in" {
  link = `www.a.example/{{ ชื่อลูกค้า }}/เมนูใหม่`
  expect verbatim_in("ที่{link} นะ") == [link]
}

test "a link within a tag doesn't reach past the tag's end" {
  expect verbatim_in(`{{www.a.example/x}}ได้เลย`) == [`{{www.a.example/x}}`]
}

test "an email address is found, but not a handle" {
  expect verbatim_in("ส่งถึงhi@Mali-Cafe.exampleหรือ @mali.cafe") == ["hi@Mali-Cafe.example"]
}
