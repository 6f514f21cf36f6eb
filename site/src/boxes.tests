// The letters that are directly inside a flex or grid box.
fn boxed(text: Str) -> Text {
  template = Template(text)
  found = places(template)
  Text.from_chars(
    template.glyphs.filter(glyph => found[glyph.first] != :outside).map(glyph => glyph.letter)
  ).replace("\n", "")
}

test "a box lasts to its own end tag, and doesn't reach into its items" {
  expect boxed(`a<div style="display:flex">b<div>c</div>d<b>e</b>f<p>g</DIV>h`) == "bdf"
  expect boxed(`<a style='Display : inline-grid'>a<img>b<br/>c<!-- -->d<style></style>e</i>f`)
    == "abcdef"
}

test "only the last display in a tag's own style makes it a box" {
  expect boxed(
    `<style>p{display:flex}</style><p class="flex">a<p style="display:grid;display:block">b`
  ) == ""
}
