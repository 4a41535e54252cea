// Saving a site's permanent pages, and the limits on them.
import json
import server/scenarios
import ../main { with_server }
import ../pages { Pages }
import ../samples { parse, shop_json }
import ./shop { open_shop, pages_body }

test "pages are saved only by a marketer who has seen their last revision" with scenarios {
  with_server(() => {
    shop = open_shop()
    (path, changed) = ("{shop.path}/pages", shop_json.replace("Welcome", "Hello"))
    expect shop.client.put(path, pages_body(1, changed)).status() == 403
    expect shop.marketer.put(path, pages_body(0, changed)).text_at("error") == "stale_revision"
    expect shop.pages().text_at("pages.home.blocks.0.fields.text") == "Welcome"

    expect shop.marketer.put(path, pages_body(1, changed)).int_at("revision") == 2
    expect shop.pages().text_at("pages.home.blocks.0.fields.text") == "Hello"
  })
}

test "unsound pages are refused, with the reason" with scenarios {
  with_server(() => {
    shop = open_shop()
    refused = shop.publish(shop_json.replace(`["checkout"]`, `["cart"]`))
    expect refused.status() == 409 and refused.text_at("error") == "unsound_pages"
    expect refused.text_at("message") == "pricing links to cart, which isn't a page"
    expect shop.publish(shop_json.replace("blog", "Blog")).status() == 400
  })
}

// 100 pages of blocks that have only an id, a kind and this text, which is JSON without its quotes.
fn pages_of_text(blocks_per_page: Int, text: Str) -> Text {
  blocks = List.filled_by(
    blocks_per_page,
    at => "\{\"id\":\"b{at}\",\"kind\":\"text\",\"fields\":\{\"text\":\"{text}\"}}",
  )
  pages = List.filled_by(100, at => "\"p{at}\":\{\"blocks\":[{blocks.join(",")}]}")
  "\{{pages.join(",")}}"
}

test "pages within the limit are saved though their letters are sent as escapes" with scenarios {
  with_server(() => {
    shop = open_shop()
    expect shop.publish(pages_of_text(2, `\u044f`.repeat(1_000))).status() == 200
    expect parse<Pages>(shop.pages().json_at("pages"))
      == parse<Pages>(pages_of_text(2, "я".repeat(1_000)))
  })
}

test "pages over the limit are told their size, which counts what's filled in" with scenarios {
  with_server(() => {
    (shop, sent) = (open_shop(), pages_of_text(20, "a".repeat(170)))
    refused = shop.publish(sent)
    expect sent.size < 500_000 and refused.status() == 409
    expect refused.text_at("message")
      == "the pages come to 511991 bytes as GET would return them, and can have at most 500000 bytes of JSON"
  })
}

// One block whose text has as many of this letter as fit, and which GET returns as `size` bytes.
fn pages_of_size(size: Int, letter: Str) -> Text {
  frame =
    json.encode(parse<Pages>(`{"p":{"blocks":[{"id":"b","kind":"text","fields":{"text":"*"}}]}}`))
  room = size - frame.size + 1
  frame.replace("*", letter.repeat(room / letter.size) + "a".repeat(room % letter.size))
}

test "the limit is on the pages as GET returns them, however a letter of any size is sent"
    with scenarios {
  set_time_limit(2m)
  with_server(() => {
    shop = open_shop()
    (letter, escaped) = each(("a", "a"), ("я", `\u044f`), ("語", `\u8a9e`), ("😀", `\ud83d\ude00`))
    (fullest, too_full) = (pages_of_size(500_000, letter), pages_of_size(500_001, letter))
    for spelling in [letter, escaped] {
      expect shop.publish(json.pretty(fullest.replace(letter, spelling))).status() == 200
      refused = shop.publish(too_full.replace(letter, spelling))
      expect refused.status() == 409 and refused.text_at("message").contains("500001 bytes")
      expect shop.pages().json_at("pages") == fullest
    }
  })
}
