// The site that most tests use. Its route is home, pricing, checkout, and the blog stands alone.
import json
import ./pages { Pages }

pub const shop_json = """
  \{
    "home": \{"links": ["pricing"], "blocks": [
      \{"id": "headline", "kind": "heading", "fields": \{"text": "Welcome", "color": "black"}},
      \{"id": "photo", "kind": "image"}]},
    "pricing": \{"links": ["checkout"], "blocks": [
      \{"id": "plans", "kind": "table"},
      \{"id": "trial", "kind": "button", "offers": \{"states": \{"trial": "14 days"}}}]},
    "checkout": \{"blocks": [\{"id": "pay", "kind": "button"}]},
    "blog": \{"blocks": [\{"id": "post", "kind": "text"}]}
  }
  """

pub fn shop_pages() -> Pages { json.decode<Pages>(shop_json) }
