// The requests that the scenes send: those of a site's people, and those of its own server.
import json
import server/scenarios { Reply, TestClient, anonymous, as_user, set_disk_fault, wait }
import ../experiment { Plan }
import ../samples { parse, shop_json }

// ## Sites and people

pub fn sign_up(name: Str) -> TestClient {
  as_user(name).with_login(anonymous().post("/join", "name={name}&password={name}+password", :form))
}

pub fn log_in(name: Str) -> TestClient {
  as_user(name)
    .with_login(anonymous().post("/login", "name={name}&password={name}+password", :form))
}

pub fn credentials(name: Str) -> Text {
  json.object().put("name", name).put("password", "a long password").finish()
}

// A site's people, and the start of its routes' paths.
pub data Shop { path: Text, owner: TestClient, marketer: TestClient, client: TestClient }

pub fn open_shop(name: Str = "ann") -> Shop {
  (owner, site) = (sign_up(name), json.object().put("name", "{name} shop").finish())
  path = "/sites/{owner.post("/sites", site).text_at("id")}"
  shop = Shop {
    path,
    owner,
    marketer: sign_up("{name}-marketer"),
    client: sign_up("{name}-client"),
  }

  expect shop.give_role("{name}-marketer", "marketer").status() == 204
  expect shop.give_role("{name}-client", "client").status() == 204
  expect shop.publish(shop_json).status() == 200
  shop
}

pub fn Shop.give_role(self, name: Str, role: Str) -> Reply {
  @owner.put("{@path}/people/{name}", json.object().put("role", role).finish())
}

// Follows `next` to the end of a list, and returns each page's ids.
pub fn ids_by_page(client: TestClient, path: Str, list: Str) -> List<List<Text>> {
  var found = List<List<Text>>(), reply = client.get(path)
  loop {
    found.push(List.filled_by(reply.int_at("{list}.size"), at => reply.text_at("{list}.{at}.id")))
    next = json.parse(reply.body).at("next").opt_text() else return found
    expect found.size < 20
    reply = client.get("{path}?from={next.percent_encode()}")
  }
}

pub fn expect_over_quota(reply: Reply, message: Str) {
  expect reply.text_at("error") == "over_quota" and reply.text_at("message") == message
}

// ## Pages

pub fn Shop.pages(self) -> Reply { @marketer.get("{@path}/pages") }

pub fn Shop.publish(self, pages: Str) -> Reply {
  @marketer.put("{@path}/pages", pages_body(@pages().int_at("revision"), pages))
}

pub fn pages_body(revision: Int, pages: Str) -> Text {
  "\{\"revision\":{revision},\"pages\":{pages}}"
}

// ## Drafts and approvals

pub fn Shop.at(self, id: Str) -> Text { "{@path}/experiments/{id}" }
pub fn Shop.show(self, id: Str) -> Reply { @marketer.get(@at(id)) }
pub fn Shop.status(self, id: Str) -> Text { @show(id).text_at("status") }
pub fn Shop.try_draft(self, plan: Str) -> Reply { @marketer.post("{@path}/experiments", plan) }
pub fn Shop.draft(self, plan: Plan) -> Text { @try_draft(json.encode(plan)).text_at("id") }
pub fn Shop.revise(self, id: Str, plan: Plan) -> Reply { @marketer.put(@at(id), json.encode(plan)) }

pub fn Shop.preview(self, id: Str) -> Reply { @marketer.get("{@at(id)}/preview") }
pub fn Shop.is_approved(self, id: Str) -> Bool { @preview(id).json_at("is_approved") == "true" }

pub fn Shop.approve(self, id: Str) {
  expect @send_approval(@client, id, @preview(id)).status() == 204
}

pub fn Shop.send_approval(self, by: TestClient, id: Str, seen: Reply) -> Reply {
  body = json.object().put("fingerprint", seen.text_at("fingerprint")).finish()
  by.post("{@at(id)}/approve", body)
}

pub fn Shop.approved_draft(self, plan: Plan) -> Text {
  id = @draft(plan)
  @approve(id)
  id
}

// ## Collisions

pub fn Shop.collisions(self, id: Str) -> Reply { @marketer.get("{@at(id)}/collisions") }

// Records that the two experiments' variants don't go together.
pub fn Shop.record(
  self,
  id: Str,
  other: Str,
  variant: Str = "test",
  other_variant: Str = "test",
) -> Reply {
  first = json.object().put("experiment", id).put("variant", variant)
  both = first.put("other_experiment", other).put("other_variant", other_variant)
  @marketer.post("{@path}/incompatibilities", both.put("reason", "{@owner.name} says so").finish())
}

pub fn Shop.retract(self, record: Str) -> Reply {
  @marketer.delete("{@path}/incompatibilities/{record}")
}

// ## Launches and winners

pub fn Shop.act(self, id: Str, action: Str) -> Reply { @marketer.post("{@at(id)}/{action}", "") }

pub fn Shop.launch(self, id: Str, exclude: List<Text> = []) -> Reply {
  @marketer.post("{@at(id)}/launch", json.object().put("exclude", exclude).finish())
}

pub fn Shop.run(self, plan: Plan, exclude: List<Text> = []) -> Text {
  id = @approved_draft(plan)
  expect @launch(id, exclude).status() == 204
  id
}

pub fn Shop.promote(self, id: Str, variant: Str = "test") -> Reply {
  @marketer.post("{@at(id)}/promote", json.object().put("variant", variant).finish())
}

pub fn Shop.expect_barred(self, id: Str, winner: Str) {
  for reply in [@launch(id), @promote(id)] {
    expect reply.status() == 409 and reply.text_at("error") == "incompatible"
    message = reply.text_at("message")
    expect message.contains(winner) and message.contains("offers trial")
  }
}

// ## Editions

pub fn Shop.add_key(self) -> Reply {
  @owner.post("{@path}/keys", json.object().put("label", "{@owner.name} key").finish())
}

pub fn Shop.server(self) -> TestClient {
  as_user("{@owner.name}-server").with_login(@add_key(), "key")
}

// `attributes` is JSON. Visitor 1 has the id "v1".
pub fn visit_with(
  server: TestClient,
  visitor: Int,
  attributes: Str,
  previous: Int? = none,
) -> Reply {
  signed_in = if previous is some(it) { ",\"previous\":\"v{it}\"" } else { "" }
  server.post("/editions", "\{\"visitor\":\"v{visitor}\"{signed_in},\"attributes\":{attributes}}")
}

pub fn visit(
  server: TestClient,
  visitor: Int,
  country: Str = "US",
  previous: Int? = none,
) -> Reply {
  visit_with(server, visitor, json.object().put("country", country).finish(), previous)
}

pub fn variants_in(edition: Reply) -> Map<Text, Text> { parse(edition.json_at("variants")) }

// ## Conversions and results

pub fn try_report(server: TestClient, visitor: Int, goal: Str) -> Reply {
  server.post("/conversions", json.object().put("visitor", "v{visitor}").put("goal", goal).finish())
}

pub fn report(server: TestClient, visitor: Int, goal: Str) {
  expect try_report(server, visitor, goal).status() == 204
}

pub fn Shop.results(self, id: Str) -> Reply { @marketer.get("{@at(id)}/results") }
pub fn Shop.is_final(self, id: Str) -> Bool { @results(id).json_at("final") == "true" }

// One of the numbers of the variants "control" and "test", such as "visitors".
pub fn Shop.counts(self, id: Str, field: Str) -> List<Int> {
  shown = @results(id)
  List.filled_by(2, at => shown.int_at("variants.{at}.{field}"))
}

pub fn Shop.visitors(self, id: Str) -> Int { @counts(id, "visitors").sum() }

// The experiment's visitors, and how many of them have signed up.
pub fn Shop.totals(self, id: Str) -> (Int, Int) {
  (@visitors(id), @counts(id, "goals.signup.converted").sum())
}

// How many of these editions have the experiment's "control", and how many have its "test".
pub fn shares(editions: [Reply], id: Str) -> List<Int> {
  ["control", "test"].map(name => editions.count(it => variants_in(it).get(id) == name))
}

// ## The disk

// The store takes a few seconds to notice that there's room again.
pub fn free_the_disk() {
  set_disk_fault(:ok)
  wait(10s)
}
