import ./helpers { cells_of, noted_html }

fn written(marked: Str, names: [Text] = []) -> Text {
  noted_html(write(cells_of(marked, names), false))
}

test "markup in the copy is escaped, and lines are kept" {
  expect written("<b>ไปมา</b> &#8203;\nดี") == "&lt;b&gt;ไป|มา&lt;/b&gt; &amp;#8203;<br>\nดี"
}

test "each name has a span, and the break point between two is outside both" {
  expect written("มะลิมะลิดี", names: ["มะลิ"]) == "«มะ~ลิ»|«มะ~ลิ»|ดี"
  expect written("A B&C ดี", names: ["A B&C"]) == "«A ~B~&amp;~C» ดี"
}

test "a name within a link is held by a span around all of that" {
  expect written("ที่www.a.example/ที่มะลิดี ดี", names: ["มะลิ"]) == "ที่|«www.a.example/ที่มะลิดี» ดี"
  expect written(`www.a.example/มะลิ/{{ a }} ดี`, names: ["มะลิ"]) == `«www.a.example/มะลิ/{{ a }}» ดี`
  expect written("www.a.example/A B ดี", names: ["A B"]) == "«www.a.example/A ~B» ดี"
  expect written("www.a.exampleมะลิ", names: ["มะลิ"]) == "www.a.example|«มะ~ลิ»"
}

test "a name inside a tag of any kind gets no span, even within a link" {
  for text in [`ที่{{ มะลิ }}ดี`, `{if $a == "มะลิ"}`, `www.a.example/{{ มะลิ }}/ดี`] {
    expect written(text, names: ["มะลิ"]) == text
  }
}

test "a name that has a tag in it is still held" {
  expect written(`A {{b}} ดี`, names: [`A {{b}}`]) == `«A ~{{b}}» ดี`
}

test "a pair's space has a span to itself, unless a name's holds it already" {
  expect written("200 บาท 1 แก้ว มาก ๆ ๆ เลย") == "200« »บาท 1« »แก้ว มาก« »ๆ« »ๆ เลย"
  expect written("A 7 ปี", names: ["A 7 ปี"]) == "«A ~7 ~ปี»"
  expect written("A24 ปีA", names: ["A24", "ปีA"]) == "«A24»« »«ปี~A»"
}

test "a pair gets no span inside a merge tag, and none reaches into a link" {
  for text in [`{{ 200 บาท }}`, `{if $a == "ดี ๆ"}`, `www.a.example/{{ 2 คน }}`] {
    expect written(text) == text
  }

  expect written("www.a.example/200 บาท") == "www.a.example/200« »บาท"
}

test "a span takes in the whole syllable that a name ends in" {
  expect written("ไปมะลิ่ดี", names: ["มะล"]) == "ไป|«มะ~ลิ่»|ดี"
}
