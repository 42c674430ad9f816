// What a trainee has done on this screen, and how much of it the server is known to have.
import calls
import ../../share/order { Order }
import ../../src/versions { HandedIn }

// With no limit, a call that may have arrived waits until the outage ends. She'd then not be told
// that a hand-in had failed.
const patience = 30s

// Her order stays as she left it, and is sent again until `saved` shows that it has arrived.
pub helper arrangement(id: Text, saved: Order) {
  var unsaved: Order? = none
  var last_sent = 0
  var last_accepted = 0
  pub live order: Order = @unsaved else saved
  pub live is_saved = @unsaved is none

  pub action change_to(chosen: Order) {
    overlap if running

    @unsaved = chosen
    @last_sent += 1
    number = @last_sent
    await calls.with_timeout(
      patience,
      () => await Server.versions.arrange(id, chosen),
    ) catch error {
      if error.kind is :unreachable | :uncertain { return }
      fail error
    }

    @last_accepted = number
  }

  // From then on the screen follows the server, and so her other devices.
  task settle {
    run while @last_accepted == @last_sent and @unsaved == saved

    @unsaved = none
  }

  // Saving an order twice does no harm, so this needn't know what became of the last try.
  task try_again {
    run while not @is_saved and not change_to.running and not Server.session_ended

    loop {
      await sleep(2s)
      change_to(@order)
    }
  }
}

// A hand-in is only ever sent by a press.
pub helper handing_in(id: Text, handed_in: HandedIn?) {
  // An order that was, or may have been, handed in, and that `handed_in` doesn't show yet.
  var unconfirmed: Order? = none
  pub var has_failed = false
  pub live is_sending = Server.versions.hand_in.pending_for(id) is not none
  pub live is_in_doubt = @unconfirmed is not none

  pub fn send(order: Order) {
    @has_failed = false
    await calls.with_timeout(patience, () => await Server.versions.hand_in(id, order)) catch error {
      if error.kind is :uncertain { @unconfirmed = order } else { @has_failed = true }
      fail error
    }

    @unconfirmed = order
  }

  task confirm {
    run while @is_in_doubt and @unconfirmed == handed_in?.order

    @unconfirmed = none
  }
}
