import random
import ./pages { Page }
import ./samples { shop_pages }

fn fault_of(pages: Pages) -> Text {
  check_site(pages) catch fault { return fault.text() }
  ""
}

fn with_block(take pages: Pages, page: Name, id: Name, offers: Str) -> Pages {
  block = Block { id, kind: "text", offers: json.decode<Offers>(offers) }
  pages.get_or_insert(page, Page { blocks: [] }).blocks.push(block)
  pages
}

// The fault of the shop's pages, once `page` also has a block "new" with these offers.
fn fault_with(page: Name, offers: Str) -> Text {
  fault_of(with_block(shop_pages(), page, "new", offers))
}

expect fault_of(shop_pages()) == ""
expect fault_of(Map()) == ""

test "an offer has the same terms along a route, and may have others off it" {
  month = `{"states":{"trial":"30 days"}}`
  expect fault_with("home", month) == "home/new and pricing/trial state different terms for trial"
  expect fault_with(each("pricing", "checkout"), month).contains("different terms")
  expect fault_with("blog", month) == ""
  expect fault_with("home", `{"states":{"trial":"14 days"}}`) == ""
}

test "a required offer is stated by another block on the route" {
  expect fault_with(each("home", "pricing", "checkout"), `{"requires":["trial"]}`) == ""
  expect fault_with("blog", `{"requires":["trial"]}`)
    == "blog/new requires trial, which no other block on its route states"
  expect fault_with("home", `{"states":{"gift":"a mug"},"requires":["gift"]}`).contains("requires")
}

test "a route follows any number of links, even round a loop, but doesn't join two branches" {
  var pages = shop_pages()
  pages["blog"] = Page { blocks: [], links: ["blog", "checkout"] }
  routes = Routes(pages)
  (home, checkout, blog) = (routes.spot("home"), routes.spot("checkout"), routes.spot("blog"))
  expect home.joins(checkout) and checkout.joins(home)
  expect blog.joins(checkout) and not blog.joins(home)
}

test "a route can run through all 100 pages" {
  var pages = Pages()
  for i in 0..100 {
    pages["p{i}"] = Page { blocks: [], links: if i == 0 { [] } else { ["p{i - 1}"] } }
  }

  routes = Routes(pages)
  expect routes.spot("p0").joins(routes.spot("p99")) and routes.spot("p99").joins(routes.spot("p0"))
}

// The pages that links lead to from `first`, and that page itself.
fn reached_from(pages: Pages, first: Text) -> Set<Text> {
  var reached = Set.of([first]), waiting: List<Text> = [first]
  while waiting.pop() is some(name) {
    for link in (pages.get(name) else panic("links lead to pages")).links {
      if reached.add(link) { waiting.push(link) }
    }
  }

  reached
}

// The other random sites have three pages, and so only use the start of a PageSet.
test "on 100 pages, routes and offers follow the links just as a plain search does" (seed: u64) {
  var rng = random.new(seed), pages = Pages()
  for i in 0..100 {
    pages["p{i}"] = Page {
      blocks: [],
      links: List.filled_by(rng.below(4), _ => "p{rng.below(100)}"),
    }
  }

  (routes, reached) = (Routes(pages), List.filled_by(100, i => reached_from(pages, "p{i}")))
  for _ in 0..20 {
    (a, b) = (rng.below(100), rng.below(100))
    is_shared = reached[a].has("p{b}") or reached[b].has("p{a}")
    expect routes.spot("p{a}").joins(routes.spot("p{b}")) == is_shared

    stated = with_block(pages, "p{a}", "first", `{"states":{"trial":"14 days"}}`)
    expect (fault_of(with_block(stated, "p{b}", "second", `{"requires":["trial"]}`)) == "")
      == is_shared
    expect (fault_of(with_block(stated, "p{b}", "second", `{"states":{"trial":"30 days"}}`)) == "")
      != is_shared
  }
}

test "links lead to pages, and a page's blocks have different ids" {
  var pages = shop_pages()
  block = Block { id: "post", kind: "text" }
  pages["blog"] = Page { blocks: [block], links: ["gone"] }
  expect fault_of(pages) == "blog links to gone, which isn't a page"
  pages["blog"] = Page { blocks: [block, block] }
  expect fault_of(pages) == "there would be two blocks blog/post"
}

test "a site's size is limited" {
  var pages = Pages()
  for i in 0..100 {
    pages["p{i}"] = Page { blocks: List.filled_by(20, j => Block { id: "b{j}", kind: "text" }) }
  }

  expect fault_of(pages) == ""
  pages["p0"] = Page { blocks: List.filled_by(21, j => Block { id: "b{j}", kind: "text" }) }
  expect fault_of(pages).ends_with("2000 blocks")
  offers =
    json.decode<Offers>(`{"states":{"a":"","b":"","c":"","d":"","e":"","f":"","g":"","h":""}}`)
  many = Page { blocks: List.filled_by(251, j => Block { id: "b{j}", kind: "text", offers }) }
  var crowded = Pages()
  crowded["many"] = many
  expect fault_of(crowded).ends_with("2000 offers stated or required")
  var fields = Map<Name, Text>()
  fields["text"] = "a".repeat(500_000)
  pages["p0"] = Page { blocks: [Block { id: "long", kind: "text", fields }] }
  expect fault_of(pages).ends_with("500000 bytes of JSON")
  pages["extra"] = Page { blocks: [] }
  expect fault_of(pages).ends_with("100 pages")
}
