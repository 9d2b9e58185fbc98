import ./driver
import ./floor { Diameter }
import ./opening
import ./order { Height }
import ./placement
import ./samples { at, job_at, order_of, shop_of }

type Id = Int where 0 <= it < 12

type Event =
  | hours(u8)
  | park(Id, Bool)
  | fail_weld(Id)
  | waive(Id)
  | suggested_lift(Id)
  | cancel(Id)
  | order(Diameter, Height, position: Id)

type Events = List<Event> where it.size <= 12

fn play(edit shop: Shop, event: Event) {
  match event {
    :hours(count) => for _ in 0..count { _ = driver.run_an_hour(edit shop) }
    :park(id, is_parked) => shop.set_parked(id, is_parked)
    :fail_weld(id) => shop.fail_weld(id)
    :waive(id) => shop.waive_test(id)
    :order(diameter, height, position) => if shop.limit_reached() is none {
      shop.take_order(order_of(diameter, height), min(position, shop.priority.size))
    }
    :cancel(id) => _ = shop.cancel_order(id)
    :suggested_lift(id) => {
      spot = placement.suggest(shop, id) else return
      expect shop.lift(shop.lift_to(id, spot) else return)
    }
  }
}

test "whatever is played, the shop reads back as it was saved" (events: Events) {
  var shop = opening.shop()
  for event in events {
    play(edit shop, event)
    save = Save {
      shop: Flat(copy shop),
      decisions: Map.of(["a", "b"], visit => (visit, shop.hour)),
    }

    expect read(json.encode(shop))?.shop.value == shop and read(json.encode(save)) == save
  }
}

test "a number is read at its limit, and not one past it" {
  var shop = shop_of([(job_at(:finished), at(27, 7))])
  _ = driver.run_an_hour(edit shop)
  text = json.encode(shop)
  (before, was, limit, step) = each(
    (`[0],"hour":`, 1, 1_000_000_000, 1),
    (`[0],"hour":`, 1, 0, -1),
    (`"crane_free_at":`, 1, 10_001, 1),
    (`"crane_free_at":`, 1, 0, -1),
    (`"parked_until":`, 0, 41, 1),
    (`"due_day":`, 10, 1_000_000_000, 1),
    (`"due_day":`, 10, -1_000_000_000, -1),
    (`"shipped":`, 0, 1, 1),
    (`"shipped":`, 0, 0, -1),
  )
  expect read(text.replace("{before}{was}", "{before}{limit}")) is not none
  expect read(text.replace("{before}{was}", "{before}{limit + step}")) is none
}

test "a shop has at least one job, and no more than twenty that are open" {
  sizes = [0, 1, 20, 21].filter(
    size => read(json.encode(Shop(List.filled(size, job_at(:rolling))))) is not none
  )
  expect sizes == [1, 20]
}

test "a shop has no more than 99 jobs, counting those that are cancelled" {
  size = each(99, 100)
  var shop = Shop(List.filled(size, job_at(:rolling)))
  for id in 20..size { expect shop.cancel_order(id) }

  expect (read(json.encode(shop)) is not none) == (size == 99)
}

test "a book that has a cancelled order, or lacks any other, isn't read" {
  var shop = Shop(List.filled(3, job_at(:rolling)))
  expect shop.cancel_order(1)
  books = ["[0,2]", "[2,0]", "[0,1,2]", "[0,1]", "[0]", "[0,0]", "[0,2,2]"]
  expect books.filter(book => read(json.encode(shop).replace("[0,2]", book)) is not none)
    == ["[0,2]", "[2,0]"]
}

test "a shop that was saved before orders could be taken or cancelled still opens" {
  text = [
    `{"jobs":[{"order":{"customer":"Cantina Prova","product":"Wine tank","diameter":3,"height":`,
    `6,"due_day":10},"stage":"rolling","hours_done":2,"weld":"sound","place":{"floor":{"x":2,"y`,
    `":13}},"card":[],"parked_until":0},{"order":{"customer":"Cantina Prova","product":"Wine ta`,
    `nk","diameter":3,"height":6,"due_day":10},"stage":"rolling","hours_done":0,"weld":"sound",`,
    `"place":"yard","card":[],"parked_until":0},{"order":{"customer":"Cantina Prova","product":`,
    `"Wine tank","diameter":3,"height":6,"due_day":10},"stage":"finished","hours_done":0,"weld"`,
    `:"sound","place":{"shipped":0},"card":[{"mark":{"done":"rolling"},"hour":-56},{"mark":{"do`,
    `ne":"welding"},"hour":-30},{"mark":{"done":"inspection"},"hour":-24},{"mark":{"done":"poli`,
    `shing"},"hour":-12},{"mark":{"done":"water_test"},"hour":-1}],"parked_until":0}],"priority`,
    `":[2,0,1],"hour":3,"crane_free_at":2}`,
  ].join("")
  shop = read(text)?.shop.value else panic("it opens")
  expect shop.priority == [2, 0, 1] and shop.open_count() == 2
  expect json.encode(shop)
    == text.replace(`"parked_until":0`, `"parked_until":0,"has_waiver":false`)
}

test "a save that has a waiver on a porous or repaired weld isn't read" {
  var failed = job_at(:polishing)
  failed.fail_weld(0)
  jobs = [job_at(:polishing), failed, Job(order_of(3, 6), :hidden_flaw, 45)]
  texts =
    jobs.map(job => json.encode(Shop([job])).replace(`"has_waiver":false`, `"has_waiver":true`))
  expect texts.map(text => read(text) is not none) == [true, false, false]
}
