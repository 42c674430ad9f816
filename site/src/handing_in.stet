// Sending a hand-in, and what's known of it afterward.
import calls
import ../../share/order { Order }
import ../../src/versions { HandedIn }
import ./arranging { patience }

// Where things stand for the order that's drawn. Her buttons and her last message follow from this,
// and it's only `done` if the server has said that this very order counts.
pub type HandInState =
  // Nothing has been handed in.
  | not_yet
  // A hand-in is on its way.
  | sending
  // One may have arrived, and the server hasn't shown it yet.
  | in_doubt
  // The order that's drawn is the one that counts.
  | done(at: Moment)
  // Another order counts.
  | moved_since(counted: Order)

fn state_of(
  drawn: Order,
  handed_in: HandedIn?,
  is_sending: Bool,
  is_in_doubt: Bool,
) -> HandInState {
  // While a later one may have arrived, there's no telling whether `handed_in` still counts.
  if is_sending { return :sending }
  if is_in_doubt { return :in_doubt }
  version = handed_in else return :not_yet
  if version.order == drawn { :done(version.at) } else { :moved_since(version.order) }
}

// A hand-in is only ever sent by a press.
pub helper hand_in_sender(id: Text, handed_in: HandedIn?, drawn: Order) {
  // An order that was, or may have been, handed in, and that `handed_in` doesn't show yet.
  var unconfirmed: Order? = none
  var last_press_failed = false
  live is_sending = Server.versions.hand_in.pending_for(id) is not none
  live is_in_doubt = @unconfirmed is not none
  pub live state: HandInState = state_of(drawn, handed_in, @is_sending, @is_in_doubt)

  // This isn't a state, since a failure leaves things as they stood. It no longer matters once the
  // order that's drawn counts, as after an undo.
  pub live has_failed = @last_press_failed and @state is not :done(_)

  pub fn send(order: Order) {
    @last_press_failed = false
    await calls.with_timeout(patience, () => await Server.versions.hand_in(id, order)) catch error {
      if error.kind is :uncertain { @unconfirmed = order } else { @last_press_failed = true }
      fail error
    }

    @unconfirmed = order
  }

  task confirm {
    run while @is_in_doubt and @unconfirmed == handed_in?.order

    @unconfirmed = none
  }
}
