import tasks
import server/scenarios { wait }
import server/test_db
import ./produce {
  bananas, fuji, limes, mango, menu_of, standard_menu, standard_range, standard_sales,
}
import ./scenes {
  Ending, StoreWrite, add_manager, add_store, end_token, list_of, office, range_of, set_list,
  set_range, uploaded_rows, uploads, with_menu,
}

with scenarios

// Locks every store but York, as someone might from psql, and runs `f` meanwhile.
fn while_locked<R: Copy + Owned>(span: Duration = 8s, f: concurrent fn() -> R) -> R {
  var connection = test_db.of_scene()
  connection.idle_transaction_timeout = none
  (_, found) = tasks.all(
    () => with db.Pool = db.new_pool(), db.Db = connection {
      db.transaction_no_retry(tx => {
        _ = tx.all<Text>("select id from store where id <> 'york' for update")
        wait(span)
      })
    },
    () => {
      wait(1s)
      f()
    },
  )

  found
}

fn expect_york_is_served() {
  wait(2s)
  in_a_hurry = office().with_timeout(1s)
  expect in_a_hurry.get("/stores/york/layout").end is :status(200)
  expect set_range(in_a_hurry, "york", [limes]).end is :status(204)
}

test "30 uploads that wait for a locked store don't hold another up, and are then all saved" {
  with_menu(menu_of([]), () => {
    senders = [add_store("leeds", range: []), add_manager("leeds", "bob"), office()]
    _ = add_store("york")
    (statuses, _) = while_locked(
      () => tasks.all(
        () => tasks.map_index(30, at => set_range(senders[at % 3], "leeds", [mango]).status()),
        () => {
          expect_york_is_served()
          expect range_of("leeds") == "[]"
        },
      )
    )

    expect statuses == List.filled(30, 204) and range_of("leeds") == "[4051]"
  })
}

// Either way, more are waiting than the server has connections to the database.
test "no writes that wait for their stores hold another up, however they're spread" {
  set_time_limit(2m)
  (write, store_count) = (each(StoreWrite.all), each(1, 20))
  with_menu(menu_of([]), () => {
    _ = (add_store("leeds", range: []), add_store("york"))
    for at in 0..store_count { _ = add_store("store-{at}") }
    (statuses, _) = while_locked(
      () => tasks.all(
        () => tasks.map_index(
          20,
          at => write.send(office(), "store-{at % store_count}", [bananas]).status(),
        ),
        expect_york_is_served,
      )
    )

    expect statuses == List.filled(20, write.saved_status)
  })
}

test "an upload waits up to five minutes for its store, and then isn't saved" {
  set_time_limit(2m)
  with_menu(menu_of([]), () => {
    ann = add_store("leeds", range: []).with_timeout(10m)
    (first, second) = while_locked(
      310s,
      () => tasks.all(
        () => set_range(ann, "leeds", [limes]),
        () => {
          wait(20s)
          set_list(ann, "leeds", [mango])
        },
      ),
    )

    expect first.status() == 503 and range_of("leeds") == "[]"
    expect second.status() == 200 and list_of("leeds") == [mango]
  })
}

test "a token can be ended at once while its uploads wait, and they're then refused" {
  (upload, ending) = (each(uploads), each(Ending.all))
  with_menu(standard_menu, () => {
    (leeds, before) = (add_store("leeds", standard_range, standard_sales), uploaded_rows())
    (statuses, _) = while_locked(
      () => tasks.all(
        () => tasks.map_index(20, _ => upload.send(leeds, "leeds", [fuji]).status()),
        () => {
          wait(2s)
          began = Clock.monotonic()
          end_token("leeds", ending)
          expect Clock.monotonic() - began < 1s
        },
      )
    )

    expect statuses == List.filled(20, 404) and uploaded_rows() == before
  })
}
