fn found(paragraph: Str) -> List<Text> {
  find_tags(paragraph).map(tag => "{tag.kind.name} {tag.name} {paragraph[tag.start..tag.end]}")
}

test "each kind of tag is found" {
  expect found("あ<B>い</b >う<br/>") == ["opening b <B>", "closing b </b >", "empty br <br/>"]
  expect found(`<x:g id="1" />`) == [`empty x:g <x:g id="1" />`]
  expect found("<!-- <b> --><?pi a?>") == ["comment  <!-- <b> -->", "comment  <?pi a?>"]
  expect found("<![CDATA[a<b>]]>") == ["cdata  <![CDATA[a<b>]]>"]
}

test "a name may be Japanese" {
  expect found("<強調 種類='太字'>あ</強調>")
    == ["opening 強調 <強調 種類='太字'>", "closing 強調 </強調>"]
}

test "a quoted value may hold angle brackets and the other quote" {
  tag = `<a title="it's > 5 or <b>" alt='"/'>`
  expect found("{tag}x") == ["opening a {tag}"]
}

test "what isn't a whole tag is text" {
  text = each(
    "a < b > c",
    "<5 mm>",
    "a<bなら。c>d",
    "<",
    "</",
    "<b",
    `<a t="x>`,
    "</b c>",
    "<!-- a",
    "<a-->",
  )
  expect found(text) == []
  expect found("<https://example.com/> <help@example.com>") == []
}

test "a tag is found after a false start" {
  expect found("a<b <i>") == ["opening i <i>"]
  expect found("<!-- <i><?a?>") == ["opening i <i>", "comment  <?a?>"]
}

test "tags are in order, and run from < to >" (paragraph: Text) {
  var at = 0
  for tag in find_tags(paragraph) {
    expect at <= tag.start < tag.end
    expect paragraph[tag.start] == '<' and paragraph[tag.end - 1] == '>'
    at = tag.end
  }
}

fn partners(paragraph: Str) -> List<Size?> { find_partners(find_tags(paragraph)) }

test "a closing tag pairs with the innermost opening tag of its name" {
  expect partners("<b><B><x/></b></B>") == [4, 3, none, 1, 0]
}

test "stray tags don't keep the others from pairing" {
  expect partners("<b><br></u></b>") == [3, none, none, 0]
  expect partners("<b><i></b></i>") == [2, none, 0, none]
  expect partners("</b><b>") == [none, none]
}
