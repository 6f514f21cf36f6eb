import ./merge_tags

// Markup is shown as ( for an inline start tag, ) for its end, # for a comment, and ¶ for the rest.
// … follows any that isn't closed.
fn outline(text: Str) -> Text {
  letters = text.char_list()
  var shown = ""
  for part in parts(merge_tags.masked(letters, merge_tags.template_gaps(letters))) {
    shown.push_char(match part.kind {
      :letter(letter) => letter
      :comment => '#'
      :inline_start => '('
      :inline_end => ')'
      :block => '¶'
    })

    if not part.is_closed { shown.add("…") }
  }

  shown
}

test "a < begins markup only before a Latin letter, /, ! or ?" {
  expect outline(`<!DOCTYPE html><?xml a?><p>ก</p></ ><![endif]>`) == "¶¶¶ก¶¶¶"
  expect outline("< a <5 <ก <é <<b> <") == "< a <5 <ก <é <( <"
}

test "sixteen tags are inline, in any capitals, and those that only begin like them aren't" {
  for name in "a b strong i em u s span font small sup sub del ins strike mark".words() {
    expect outline("<{name}\nx></{name.upper_ascii()} ><{name}/>") == "()("
  }

  expect outline("<br><abbr><b-x><b:x><section><img><ul></body><stylesheet>") == "¶¶¶¶¶¶¶¶¶"
}

test "a quoted value may hold >, but a quote elsewhere is just a letter" {
  expect outline(`<p a="'>" b = '">'c=">">ก`) == "¶ก"
  expect outline(`<p a=it's>ก<p it's>ข<p a=b?c=">ค<p a="b"">ง`) == "¶ก¶ข¶ค¶ง"
}

test "a comment ends where a browser's does" {
  expect outline(`<!-- > " <p> -- -->ก<!-->ข<!--->ค<!--!> --!>ง`) == "#ก#ข#ค#ง"
  expect outline("<!--[if mso]>ก<![endif]--><!--[if !mso]><!-->ข<!--<![endif]-->") == "##ข#"
}

test "the contents of four tags are markup, up to their own end tag" {
  name = each("style", "script", "title", "textarea")
  expect outline("<{name} a='>'>ก<!--</p></{name}s></{name.upper_ascii()}\n>ข</{name}>ค") == "¶ข¶ค"
}

test "markup that never closes runs to the end" {
  expect outline("ก<!-- <p>ข</p>") == "ก#…"
  expect outline(each("ก<b", "ก</", `ก<a b="c>ข</a>`, "ก<style>ข</p>", "ก<title></title")) == "ก¶…"
}

test "nothing in a merge tag begins or ends markup" {
  expect outline(`<p {% a > " %}>ก<p a="{{ " }}>">ข<!--{{ --> }}-->ค`) == "¶ก¶ข#ค"
  expect outline(`<title>{{ </title> }}</title>{{<b>&lt;}}`) == `¶{_________}`
}

test "a merge tag may be a value, choose one, or follow a tag's name" {
  expect outline(`<a b={{c}} d=">">ก<a b={% if c %}">"{% else %}'>'{% endif %}>ข<a{{b}}>`)
    == "(ก(ข("
}

test "an entity or a run of white space is one letter" {
  expect outline("&lt;b&gt; \t\r\n&#3626;&") == "<b> ส&"
}
