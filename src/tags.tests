import random
import tasks
import server/scenarios { TestClient, kill, start }
import ./names { Plu }
import ./produce {
  all_six, bananas, fruit_and_veg, june_sales, limes, mango, menu_called, menu_of, nested,
  raw_menu_of, standard_menu,
}
import ./samples { item }
import ./scenes {
  add_manager, add_store, ints_in, is_refused, office, range_of, set_list, set_range, set_sales,
  with_menu,
}

with scenarios

fn if_match(client: TestClient, tag: Str) -> TestClient { client.with_header("if-match", tag) }

fn if_new(client: TestClient) -> TestClient { client.with_header("if-none-match", "*") }

test "a range that's sent on a condition that doesn't hold is refused" {
  with_menu(menu_of([]), () => {
    ann = add_store("leeds", [bananas])
    for client in [if_match(ann, `"old"`), if_new(ann)] {
      expect set_range(client, "leeds", [limes]).status() == 412
      expect range_of("leeds") == "[4011]"
    }

    expect set_range(if_match(ann, "*"), "leeds", [limes]).status() == 204
    expect set_range(ann, "leeds", [mango]).status() == 204 and range_of("leeds") == "[4051]"
  })
}

test "of two managers who edit the same range, the second has to read it again" {
  with_menu(menu_of([]), () => {
    (ann, bob) = (add_store("leeds", [bananas]), add_manager("leeds", "bob"))
    tag = ann.get("/stores/leeds/range").header("etag")
    expect bob.get("/stores/leeds/range").header("etag") == tag

    expect set_range(if_match(ann, tag), "leeds", [bananas, limes]).status() == 204
    expect set_range(if_match(bob, tag), "leeds", [bananas, mango]).status() == 412
    expect range_of("leeds") == "[4011,4048]"

    new_tag = bob.get("/stores/leeds/range").header("etag")
    expect set_range(if_match(bob, new_tag), "leeds", [bananas, limes, mango]).status() == 204
    expect range_of("leeds") == "[4011,4048,4051]"
  })
}

test "an If-Match that's blank, weak or misquoted is refused, and one may take two lines" {
  with_menu(menu_of([]), () => {
    ann = add_store("leeds", [bananas])
    tag = ann.get("/stores/leeds/range").header("etag")
    for sent in [" ", ",", `""`, "W/{tag}", tag.trim_chars(`"`), `"*"`] {
      expect set_range(if_match(ann, sent), "leeds", [limes]).status() == 412
    }

    var twice = if_match(ann, `"old"`)
    twice.headers.push(("if-match", tag))
    expect set_range(twice, "leeds", [limes]).status() == 204
  })
}

test "a list's tag outlasts a change of range, and a restart" {
  with_menu(fruit_and_veg(), () => {
    ann = add_store("leeds", all_six, june_sales, list: [mango])
    tag = ann.get("/stores/leeds/shortcuts").header("etag")
    expect set_range(ann, "leeds", [bananas]).status() == 204
    kill()
    start([])

    // Its statuses have changed, so a GET mustn't say that it's not modified.
    again = ann.with_header("if-none-match", tag).get("/stores/leeds/shortcuts")
    expect again.status() == 200 and again.text_at("items.0.status") == "not_in_range"
    expect set_list(if_match(ann, tag), "leeds", [mango, bananas]).status() == 200
  })
}

test "a menu can be sent only to replace one, or only to add one" {
  with_menu(standard_menu, () => {
    expect if_match(office(), "*").put("/menus/new", standard_menu).status() == 412
    expect office().get("/menus/new").status() == 404
    expect if_new(office()).put("/menus/new", standard_menu).status() == 204
    expect if_new(office()).put("/menus/new", standard_menu).status() == 412
    expect if_match(office(), "*").put("/menus/new", menu_called("Winter")).status() == 204
    expect office().get("/menus/new").text_at("name") == "Winter"
  })
}

test "every other refusal comes before a 412" {
  with_menu(menu_of([]), () => {
    ann = if_match(add_store("leeds", [bananas]), `"old"`)
    (york, boss) = (if_match(add_store("york"), `"old"`), if_match(office(), `"old"`))
    for path in ["/stores/leeds/range", "/stores/leeds/shortcuts"] {
      expect is_refused(ann.put(path, `{"items":[7]}`), 422, "unknown_item")
      expect is_refused(ann.put(path, `{"items":[4011,4011]}`), 400, "repeated_item")
      expect york.put(path, `{"items":[]}`).status() == 404
    }

    for path in ["/menus/standard", "/menus/new"] {
      expect ann.put(path, raw_menu_of("")).status() == 403
      expect is_refused(boss.put(path, raw_menu_of(`{"type":"item","plu":7}`)), 422, "unknown_item")
      expect is_refused(boss.put(path, nested(20)), 400, "menu_too_large")
      expect boss.put(path, raw_menu_of("").replace("Produce", `a\u0000`)).status() == 400
      expect boss.put(path, raw_menu_of(`{"type":"menu","name":"a\u0000","tiles":[]}`)).status()
        == 400
    }
  })
}

test "other routes ignore those conditions, and every route ignores a date" {
  with_menu(menu_of([]), () => {
    _ = add_store("leeds", [bananas])
    for client in [if_match(office(), `"old"`), if_new(office())] {
      expect set_sales(client, "leeds", "2026-06-01", [(bananas, 1)]).status() == 204
      expect client.put("/stores/leeds", `{"name":"Leeds","menu":"standard"}`).status() == 204
      expect client.get("/stores/leeds/range").status() == 200
    }

    for at, date in ["Sat, 01 Jan 2000 00:00:00 GMT", "yesterday"] {
      dated = office().with_header("if-unmodified-since", date)
      expect set_range(dated, "leeds", [limes]).status() == 204
      expect dated.put("/menus/new-{at}", raw_menu_of("")).status() == 204
      expect if_new(dated).put("/menus/newer-{at}", raw_menu_of("")).status() == 204
    }
  })
}

// ## Everything that has a tag

// Only the new menu doesn't exist at first.
table Tagged | path: Str                 | saved_status: Int {
  range      | "/stores/leeds/range"     | 204
  list       | "/stores/leeds/shortcuts" | 200
  york_range | "/stores/york/range"      | 204
  york_list  | "/stores/york/shortcuts"  | 200
  menu       | "/menus/standard"         | 204
  new_menu   | "/menus/new"              | 204
}

fn Tagged.is_menu(self) -> Bool { self is :menu | :new_menu }

// It's none if the thing doesn't exist.
fn Tagged.tag(self) -> Text? {
  reply = office().get(@path)
  if reply.status() == 404 { none } else { reply.header("etag") }
}

fn Tagged.send(self, client: TestClient, plu_list: [Plu]) -> Int {
  body = if @is_menu() {
    menu_of(plu_list.map(plu => item(plu)))
  } else {
    "\{\"items\":{plu_list}}"
  }

  client.put(@path, body).status()
}

fn Tagged.contents(self) -> List<Int>? {
  reply = office().get(@path)
  if reply.status() == 404 { return none }
  if self is :range | :york_range { return json.decode<List<Int>>(reply.json_at("items")) }
  ints_in(reply, if @is_menu() { "tiles" } else { "items" }, "plu")
}

test "a PUT that changes nothing is refused if it names the current tag, and else gives a new one" {
  thing = each(Tagged.range, Tagged.list, Tagged.menu)
  with_menu(menu_of([item(bananas), item(limes)]), () => {
    _ = add_store("leeds", [bananas, limes], list: [bananas, limes])
    found = office().get(thing.path)
    first_tag = found.header("etag")
    same = if thing is :list { `{"items":[4011,4048]}` } else { found.body }

    refusal = office().with_header("if-none-match", first_tag).put(thing.path, same)
    expect is_refused(refusal, 412, "precondition_failed") and thing.tag() == first_tag

    saved = office().with_header("if-none-match", `"old"`).put(thing.path, same)
    expect saved.status() == thing.saved_status
    expect office().get(thing.path).body == found.body and thing.tag() != first_tag

    stale = if_match(office(), first_tag).put(thing.path, same)
    expect is_refused(stale, 412, "precondition_failed")
  })
}

// Callers hold on to their tags across an upgrade, so a new build mustn't work them out
// differently.
test "the tags are those that earlier builds gave out" {
  with_menu(menu_of([item(bananas)]), () => {
    _ = (add_store("leeds", [limes, bananas], list: [limes, bananas]), add_store("york"))
    expect Tagged.range.tag() == `"60e3db79431cafae1e01285bd9cd3dcb"`
    expect Tagged.list.tag() == `"be04375cc47ddbbe970f56cdb7dbc4c4"`
    expect Tagged.york_range.tag() == `"0575f0f2d9c480ae4084d0257d0210fd"`
    expect Tagged.york_list.tag() == `"a57bfaef0ff723b6acd8a80f90349a76"`
    expect Tagged.menu.tag() == `"48ac59bdbc7312993d5c541a4029aaa4"`
  })
}

// There are few contents to choose from, so a thing is often changed and then changed back.
test "a PUT is saved just when its conditions hold, and no other request changes a tag" (
  seed: u64,
) {
  set_time_limit(2m)
  with_menu(menu_of([]), () => {
    var rng = random.new(seed)
    _ = (add_store("leeds", range: []), add_store("york"))
    var tags = Tagged.all.map(thing => thing.tag())
    var stale = Tagged.all.map(_ => List.filled(1, Text(`"old"`)))
    for step in 0..20 {
      at = rng.below(Tagged.all.size)
      (thing, before) = (Tagged.all[at], Tagged.all[at].contents())
      (current, old_tag) = (tags[at] else `"none"`, stale[at][rng.below(stale[at].size)])
      (client, holds) = match rng.below(9) {
        0 => (office(), true)
        1 => (if_match(office(), "*"), before is not none)
        2 => (if_new(office()), before is none)
        3 => (if_new(if_match(office(), current)), false)
        4 => (if_match(office(), "{old_tag}, {current}"), before is not none)
        5 | 6 => (if_match(office(), current), before is not none)
        else => (if_match(office(), old_tag), false)
      }

      plu_list: List<Plu> = List.filled_by(rng.below(3), nth => Plu(all_six[nth]))
      expect thing.send(client, plu_list) == if holds { thing.saved_status } else { 412 }
      if holds {
        expect thing.contents() == plu_list.map(plu => Int(plu))
        if thing.contents() != before and tags[at] is some(tag) { stale[at].push(tag) }
        tags[at] = thing.tag()
        expect tags[at] is some(tag) and not stale[at].has(tag)
      } else {
        expect thing.contents() == before
      }

      other = match rng.below(4) {
        0 => office().post("/items", "\{\"items\":[\{\"plu\":4011,\"name\":\"No. {step}\"}]}")
        1 => office().put("/stores/leeds", "\{\"name\":\"No. {step}\",\"menu\":\"standard\"}")
        2 => office().post("/stores/leeds/managers", `{"name":"ann"}`)
        else => set_sales(office(), "leeds", "2026-06-01", [(bananas, step)])
      }

      expect other.status() < 300 and Tagged.all.map(each => each.tag()) == tags
    }
  })
}

test "of the edits that are sent at once from the same reading, just one is saved" {
  thing = each(Tagged.range, Tagged.list, Tagged.menu, Tagged.new_menu)
  with_menu(menu_of([]), () => {
    _ = (add_store("leeds", range: []), add_store("york"))
    client = if thing.tag() is some(tag) { if_match(office(), tag) } else { if_new(office()) }
    statuses =
      simulate(only: [], () => tasks.map_index(3, at => thing.send(client, [Plu(all_six[at])])))
    winner = statuses.find(thing.saved_status) else panic("none was saved")
    expect statuses.count(status => status == 412) == 2 and thing.contents() == [all_six[winner]]
  })
}
