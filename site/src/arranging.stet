// A trainee's moves on this screen, and whether the server is known to have them.
import calls
import ../../share/order { Order }
import ../../src/versions

// With no limit, a call that may have arrived waits until the outage ends. She'd then not be told
// that a hand-in had failed.
pub const patience = 30s

// Her order stays as she left it, and is sent again until `saved` shows that it has arrived.
pub helper arrangement(id: Text, saved: Order) {
  var unsaved: Order? = none

  // Each try at saving is numbered, so that `settle` can tell whether the latest was accepted.
  var last_sent = 0
  var last_accepted = 0

  pub live order: Order = @unsaved else saved
  pub live is_saved = @unsaved is none

  pub action change_to(chosen: Order) {
    overlap if running

    @unsaved = chosen
    @last_sent += 1
    number = @last_sent
    await calls.with_timeout(
      patience,
      () => await Server.versions.arrange(id, chosen),
    ) catch error {
      if error.kind is :unreachable | :uncertain { return }
      fail error
    }

    @last_accepted = number
  }

  // Her order is saved once the latest try is accepted and `saved` has caught up. From then on the
  // screen follows the server, and so her other devices.
  //
  // `saved` alone won't do, since it may be out of date. If she moves a paragraph and moves it
  // back, the two match again, though the server may have had only the first move. Nor will the
  // numbers alone, since the screen would jump back to the old `saved` until the new one came.
  task settle {
    run while @last_accepted == @last_sent and @unsaved == saved

    @unsaved = none
  }

  // Saving an order twice does no harm, so this needn't know what became of the last try.
  task try_again {
    run while not @is_saved and not change_to.running and not Server.session_ended

    loop {
      await sleep(2s)
      change_to(@order)
    }
  }
}
