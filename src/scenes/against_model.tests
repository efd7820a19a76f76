// Drawn runs of requests, whose replies are compared with the plain model in src/model.tests.
import json
import random
import time
import server/scenarios { day, Reply, TestClient, wait }
import ../main { with_server }
import ../model { Deal, Model, Patch }
import ./helpers/bodies {
  findings, Firm, grant, record, rectangle, restore, revoke, set_expiry, trim, window, withdraw,
}
import ./helpers/replies { expect_pages, expect_refusal, listed }
import ./helpers/requests {
  add_boreholes, add_firm, approve, correct, download_all, downloads_of, log_in, look_for, make,
  own_downloads_of, preview_of, put_district, search_for,
}
import ./helpers/setups { draw_city, draw_e }

// The last moment of a day, counted from the scene's first.
fn end_of_day(number: Int) -> Text {
  "{(time.parse("2027-03-01T23:59:59Z") else panic("a time")) + day * number}"
}

// Draws a change and makes it in the model. Returns its JSON, or none if it had nothing to act on.
fn draw_change(edit rng: random.Rng, edit plain: Model, firms: [Firm], new_id: Str) -> Text? {
  (firm, shape) = (rng.below(firms.size), model.draw_shape(edit rng))
  (area, last_day) = (json.encode(shape.corners), plain.today + rng.below(3))
  match rng.below(9) {
    0..=2 => {
      plain.deals[new_id] = Deal { firm, spots: shape.spots, last_day }
      grant(new_id, firms[firm], area, end_of_day(last_day))
    }
    3 => {
      id = copy try rng.choice(plain.deals.keys())
      edit deal = try plain.deals.get(id)
      deal.spots = deal.spots.intersection(shape.spots)
      trim(id, area)
    }
    4 => draw_new_expiry(edit rng, edit plain, last_day)
    5 => {
      id = copy try rng.choice(plain.deals.keys())
      _ = plain.deals.swap_remove(id)
      revoke(id)
    }
    6 => {
      only: Int? = if rng.below(2) == 0 { firm } else { none }
      plain.patches[new_id] = Patch { firm: only, spots: shape.spots }
      withdraw(new_id, only.map(i => firms[i]), area)
    }
    else => {
      id = copy try rng.choice(plain.patches.keys())
      _ = plain.patches.swap_remove(id)
      restore(id)
    }
  }
}

fn draw_new_expiry(edit rng: random.Rng, edit plain: Model, last_day: Int) -> Text? {
  id = copy try rng.choice(plain.deals.keys())
  edit deal = try plain.deals.get(id)
  deal.last_day = last_day
  set_expiry(id, end_of_day(last_day))
}

test "previews, searches and downloads match a plain model" (seed: u64) with scenarios {
  set_time_limit(120s)
  with_server(() => {
    head = draw_city()
    names: List<Text> = ["acme", "bora"]
    firms = names.map(name => add_firm(head, name))
    var rng = random.new(seed), plain = Model()
    _ = add_boreholes(head, plain.boreholes.map((id, at) => record(id, "west", at.0, at.1)))

    for step in 0..20 {
      before = copy plain
      if draw_change(edit rng, edit plain, firms, "n{step}") is some(change) {
        expect make(head, change) == plain.listing(before, names)
      }

      // Few changes leave a borehole to a shorter grant, so every step previews each revocation.
      for id in plain.deals.keys() {
        var revoked = copy plain
        _ = revoked.deals.swap_remove(id)
        expect listed(preview_of(head, revoke(id))) == revoked.listing(plain, names)
      }

      // Few changes shorten a grant, so every step also previews a new expiry.
      var supposed = copy plain
      last_day = plain.today + rng.below(2)
      if draw_new_expiry(edit rng, edit supposed, last_day) is some(change) {
        expect listed(preview_of(head, change)) == supposed.listing(plain, names)
      }

      if rng.below(6) == 0 {
        wait(day)
        plain.today += 1
      }

      if rng.below(2) == 0 {
        id = plain.boreholes.keys()[rng.below(plain.boreholes.size)]
        to = (rng.below(model.side), rng.below(model.side))
        expect correct(head, record(id, "west", to.0, to.1)).status() == 204
        plain.boreholes[id] = to
      }

      (firm, x, y) = (rng.below(2), rng.below(model.side), rng.below(model.side))
      in_window = plain.licensed(firm).keys().sorted().filter(id => {
        at = plain.boreholes[id]
        x <= at.0 <= x + 2 and y - 2 <= at.1 <= y
      })

      ground = window(x, y - 2, x + 2, y)
      expect_pages(in_window, 4, paging => search_for(firms[firm].client, [ground, paging]))
      for id in in_window { plain.downloaded.add((firm, id)) }
      expect downloads_of(head, firms[firm], page_size: 20) == plain.downloads(firm)
      expect own_downloads_of(firms[firm], page_size: 5) == plain.own_downloads(firm)
    }
  })
}

// A modeled borehole's record.
fn logged(plain: Model, id: Str) -> Text {
  (at, log) = (plain.boreholes[id], plain.logs[id])
  layers = List.filled_by(log.soils.size, i => (log.soils[i], i + 1))
  record(id, "E", at.0, at.1, findings(log.date, layers))
}

test "shapes, filters, looks and selections match a plain model" (seed: u64) with scenarios {
  set_time_limit(120s)
  with_server(() => {
    head = draw_e()
    names: List<Text> = ["acme", "bora"]
    firms = names.map(name => add_firm(head, name))
    var rng = random.new(seed), plain = Model()
    ids = plain.boreholes.keys()
    for id in ids { plain.logs[id] = model.draw_log(edit rng) }
    expect add_boreholes(head, ids.map(id => logged(plain, id))).status() == 201

    // Acme starts with every borehole, so that most searches have something to find.
    plain.deals["all"] = Deal { firm: 0, spots: Set.of(model.all_spots()), last_day: 0 }
    _ = make(head, grant("all", firms[0], rectangle(-1, -1, 9, 9), end_of_day(0)))

    for step in 0..12 {
      firm = rng.below(3) / 2
      (members, found) = plain.draw_search(edit rng, firm)
      if rng.below(3) > 0 {
        expect_pages(found, 4, paging => look_for(firms[firm].client, members + [paging]))
        for id in found { plain.looked_at.add((firm, id)) }
      }

      if rng.below(2) == 0 {
        expect_pages(found, 4, paging => search_for(firms[firm].client, members + [paging]))
        for id in found { plain.downloaded.add((firm, id)) }
      } else {
        chosen = List.filled_by(1 + rng.below(4), _ => "{rng.below(7)}_{rng.below(3)}")
        (distinct, licensed) = (Set.of(chosen).keys().sorted(), plain.licensed(firm))
        sent = distinct.filter(id => licensed.has(id))
        reply = download_all(firms[firm].client, chosen)
        expect reply.json_at("boreholes") == "[{sent.map(id => logged(plain, id)).join(",")}]"
        expect reply.json_at("unavailable") == json.encode(distinct.filter(id => not sent.has(id)))
        for id in sent { plain.downloaded.add((firm, id)) }
      }

      id = ids[rng.below(ids.size)]
      plain.boreholes[id] = (rng.below(model.side), rng.below(model.side))
      plain.logs[id] = model.draw_log(edit rng)
      expect correct(head, logged(plain, id)).status() == 204

      before = copy plain
      if draw_change(edit rng, edit plain, firms, "n{step}") is some(change) {
        expect make(head, change) == plain.listing(before, names)
      }
    }

    for i, firm in firms {
      expect own_downloads_of(firm, page_size: 5) == plain.own_downloads(i)
    }

    // Withdrawing everything shows the marks on every licensed borehole.
    before = copy plain
    plain.patches["all"] = Patch { firm: none, spots: Set.of(model.all_spots()) }
    expect make(head, withdraw("all", none, rectangle(0, 0, 9, 9))) == plain.listing(before, names)
  })
}

// A steward's request, and the model as it would be afterward.
data Attempt { request: StewardRequest, outcome: Model }

type StewardRequest = change(Text) | batch(List<Text>) | correction(Text) | redraw(Text)

// Draws a request that nothing but pinning could refuse, or none if the draw was no good.
fn draw_attempt(edit rng: random.Rng, plain: Model, firms: [Firm], new_id: Str) -> Attempt? {
  var outcome = copy plain
  request: StewardRequest = match rng.below(8) {
    0 => {
      ids = List.filled_by(2, i => "{new_id}.{i}")
      for id in ids { try place_anywhere(edit rng, edit outcome, id) }
      :batch(ids)
    }
    1 => {
      id = copy try rng.choice(plain.boreholes.keys())
      try place_anywhere(edit rng, edit outcome, id)
      :correction(id)
    }
    2 => {
      (id, shape) = (copy try rng.choice(plain.districts.keys()), model.draw_district(edit rng))
      is_stranded = plain.boreholes.any(
        (borehole, at) => plain.homes[borehole] == id and not shape.spots.has(at)
      )

      if is_stranded { return none }
      outcome.districts[id] = shape
      :redraw(id)
    }
    else => :change(try draw_change(edit rng, edit outcome, firms, new_id))
  }

  Attempt { request, outcome }
}

fn place_anywhere(edit rng: random.Rng, edit plain: Model, id: Str) -> ()? {
  home = copy try rng.choice(plain.districts.keys())
  plain.boreholes[id] = try rng.choice(plain.districts[home].spots.keys())
  plain.homes[id] = home
  ()
}

fn Attempt.send(self, steward: TestClient) -> Reply {
  Model { boreholes, homes, districts, .. } = @outcome
  match @request {
    :change(change) => {
      previewed = preview_of(steward, change)
      if previewed.status() == 200 { approve(steward, change, previewed) } else { previewed }
    }
    :batch(ids) => {
      add_boreholes(steward, ids.map(id => record(id, homes[id], boreholes[id].0, boreholes[id].1)))
    }
    :correction(id) => correct(steward, record(id, homes[id], boreholes[id].0, boreholes[id].1))
    :redraw(id) => put_district(steward, id, id, json.encode(districts[id].corners))
  }
}

// The boreholes that it would pin for each of two firms, and then for one with no grants.
fn Attempt.pins(self, before: Model) -> List<List<Text>> {
  List.filled_by(3, firm => @outcome.newly_pinned(before, firm))
}

fn Attempt.takes_ground_away(self) -> Bool {
  @request is :change(change) and (change.contains(`"trim"`) or change.contains(`"revoke"`))
}

test "a request is refused just when a plain model says that it would pin a borehole" (seed: u64)
    with scenarios {
  set_time_limit(120s)
  with_server(() => {
    head = log_in("head")
    names: List<Text> = ["acme", "bora"]
    firms = names.map(name => add_firm(head, name))
    var rng = random.new(seed), plain = Model {}
    for id in ["north", "south"] {
      plain.districts[id] = model.draw_district(edit rng)
      expect Attempt { request: :redraw(id), outcome: plain }.send(head).status() == 204
    }

    for step in 0..40 {
      // Few requests pin anything, so every other step looks for one that does.
      var attempts = List<Attempt>()
      for _ in 0..if step % 2 == 0 { 1 } else { 12 } {
        if draw_attempt(edit rng, plain, firms, "n{step}") is some(it) { attempts.push(it) }
      }

      attempt = attempts.max_by(it => it.pins(plain).join([]).size) else continue
      (pins, reply) = (attempt.pins(plain), attempt.send(head))
      if pins.join([]).is_empty() or attempt.takes_ground_away() {
        expect reply.status() == if attempt.request is :batch(_) { 201 } else { 204 }
        plain = copy attempt.outcome
      } else {
        expect_refusal(reply, "would_reveal", 409)
        message = reply.text_at("message")
        named = pins.join([]).first_where(id => message.contains(id)) else panic("no id is named")
        for firm, name in names { expect message.contains(name) == pins[firm].has(named) }
      }

      if rng.below(12) == 0 {
        wait(day)
        plain.today += 1
      }
    }
  })
}
