import ./pages { Page }
import ./samples { shop_pages }

fn fault_of(pages: Pages) -> Text {
  check_site(pages) catch fault { return fault.text() }
  ""
}

// The fault of the shop's pages, once `page` also has a block "new" with these offers.
fn fault_with(page: Str, offers: Str) -> Text {
  var pages = shop_pages()
  block = Block { id: "new", kind: "text", offers: json.decode<Offers>(offers) }
  pages.get_or_insert(page, Page { blocks: [] }).blocks.push(block)
  fault_of(pages)
}

expect fault_of(shop_pages()) == ""
expect fault_of(Map()) == ""

test "an offer has the same terms along a route, and may have others off it" {
  month = `{"states":{"trial":"30 days"}}`
  expect fault_with("home", month) == "home/new and pricing/trial state different terms for trial"
  expect fault_with(each("pricing", "checkout"), month).contains("different terms")
  expect fault_with("blog", month) == ""
  expect fault_with("home", `{"states":{"trial":"14 days"}}`) == ""
}

test "a required offer is stated by another block on the route" {
  expect fault_with(each("home", "pricing", "checkout"), `{"requires":["trial"]}`) == ""
  expect fault_with("blog", `{"requires":["trial"]}`)
    == "blog/new requires trial, which no other block on its route states"
  expect fault_with("home", `{"states":{"gift":"a mug"},"requires":["gift"]}`).contains("requires")
}

test "a route follows any number of links, even round a loop, but doesn't join two branches" {
  var pages = shop_pages()
  pages["blog"] = Page { blocks: [], links: ["blog", "checkout"] }
  routes = Routes(pages)
  (home, checkout, blog) = (routes.spot("home"), routes.spot("checkout"), routes.spot("blog"))
  expect home.joins(checkout) and checkout.joins(home)
  expect blog.joins(checkout) and not blog.joins(home)
}

test "a route can run through all 100 pages" {
  var pages = Pages()
  for i in 0..100 {
    pages["p{i}"] = Page { blocks: [], links: if i == 0 { [] } else { ["p{i - 1}"] } }
  }

  routes = Routes(pages)
  expect routes.spot("p0").joins(routes.spot("p99")) and routes.spot("p99").joins(routes.spot("p0"))
}

test "links lead to pages, and a page's blocks have different ids" {
  var pages = shop_pages()
  block = Block { id: "post", kind: "text" }
  pages["blog"] = Page { blocks: [block], links: ["gone"] }
  expect fault_of(pages) == "blog links to gone, which isn't a page"
  pages["blog"] = Page { blocks: [block, block] }
  expect fault_of(pages) == "there would be two blocks blog/post"
}

test "a site's size is limited" {
  var pages = Pages()
  for i in 0..100 {
    pages["p{i}"] = Page { blocks: List.filled_by(20, j => Block { id: "b{j}", kind: "text" }) }
  }

  expect fault_of(pages) == ""
  pages["p0"] = Page { blocks: List.filled_by(21, j => Block { id: "b{j}", kind: "text" }) }
  expect fault_of(pages).ends_with("2000 blocks")
  offers =
    json.decode<Offers>(`{"states":{"a":"","b":"","c":"","d":"","e":"","f":"","g":"","h":""}}`)
  many = Page { blocks: List.filled_by(251, j => Block { id: "b{j}", kind: "text", offers }) }
  var crowded = Pages()
  crowded["many"] = many
  expect fault_of(crowded).ends_with("2000 offers stated or required")
  var fields = Map<Name, Text>()
  fields["text"] = "a".repeat(500_000)
  pages["p0"] = Page { blocks: [Block { id: "long", kind: "text", fields }] }
  expect fault_of(pages).ends_with("500000 bytes of JSON")
  pages["extra"] = Page { blocks: [] }
  expect fault_of(pages).ends_with("100 pages")
}
