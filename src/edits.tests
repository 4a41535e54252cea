import ./samples { add, remove, set_field, set_offers, shop_pages }

fn edited(edits: [Edit]) -> Pages {
  var pages = shop_pages()
  apply(edits, edit pages)
  pages
}

fn home_after(edits: [Edit]) -> Page { edited(edits).get("home") else panic("the shop has one") }
fn ids_after(edits: [Edit]) -> Text { home_after(edits).blocks.map(block => block.id).join(" ") }

test "setting a field or the offers leaves the rest of the block alone" {
  page = home_after([
    set_field("home/headline", "text", "Try it free"),
    set_offers("home/headline", `{"requires":["trial"]}`),
  ])

  expect json.encode(page.blocks[0].fields) == `{"text":"Try it free","color":"black"}`
  expect page.blocks[0].offers.requires == ["trial"]
  expect page.blocks[1] == home_after([]).blocks[1]
}

test "blocks are added and removed in the edits' order" {
  expect ids_after([add("home/a", "")]) == "a headline photo"
  expect ids_after([add("home/a", "photo"), add("home/b", "a")]) == "headline photo a b"
  expect ids_after([add("home/a", "headline"), remove("home/headline")]) == "a photo"
  expect ids_after([remove("home/headline"), add("home/headline", "photo")]) == "photo headline"
}

test "an edit needs its page and its block, and can't reuse an id" {
  gone = Place { page: "home", block: "gone" }
  expect edited([remove("cart/a")]) fails Fault.no_page("cart")
  expect edited([remove("home/gone")]) fails Fault.no_block(gone)
  expect edited([set_field("home/gone", "text", "")]) fails Fault.no_block(gone)
  expect edited([add("home/a", "gone")]) fails Fault.no_block(gone)
  expect edited([add("home/photo", "")]) fails Fault.repeated_block(_)
}

fn overlap(a: Edit, b: Edit) -> Bool {
  a.targets().any(mine => b.targets().any(theirs => mine.overlaps(theirs)))
}

test "edits overlap when they write the same thing, or one removes what the other needs" {
  text = set_field("home/headline", "text", "A")
  expect overlap(text, set_field("home/headline", "text", "B"))
  expect overlap(text, remove("home/headline")) and overlap(remove("home/headline"), text)
  expect overlap(add("home/a", "photo"), add("home/b", "photo"))
  expect overlap(add("home/a", "photo"), add("home/a", ""))
  expect overlap(add("home/a", "photo"), remove("home/photo"))

  expect not overlap(text, set_field("home/headline", "color", "red"))
  expect not overlap(text, set_field("blog/headline", "text", "B"))
  expect not overlap(text, add("home/a", "headline"))
}
