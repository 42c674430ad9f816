// The list of paragraphs. One that's held is drawn in its new place before the move is made.
import browser
import extra/sortable
import ../../share/order { Order }
import ../../share/passage { letter }

// A click on the element that has this id puts down whatever is held, before its handler runs.
pub const hand_in_button = "hand-in-button"

pub helper sorter(order: Order, on.reorder: Order) {
  pub live board = sortable.board(
    [copy order],
    place => place,
    place => name_of(place),
    on.move: on.reorder(after_move(order, value)),
  )

  pub live held: Size? = @board.planned?.id

  pub live as_drawn: Order = if @board.planned is some(move) {
    after_move(order, move)
  } else {
    order
  }

  // Left to itself, the list puts a paragraph back at a Tab or at a click elsewhere. It listens for
  // those before any handler in the markup does, so these have to come earlier still.
  task put_down_on_the_way_to_hand_in {
    window.on_keydown(event => if event.key == "Tab" { put_down() }, capture: true)
    window.on_click(event => if is_hand_in(event) { put_down() }, capture: true)
    await until false
  }

  // The list has no call for this, so it's done as a person would, which tells a screen reader too.
  action put_down() {
    overlap if running

    if @held is some(place) and not @board.is_pressed {
      await document.element("button[aria-label='Move {name_of(place)}']").as<HTMLElement>()
        ?.click()
    }
  }
}

fn name_of(place: Size) -> Text { "paragraph {letter(place)}" }

fn after_move(take order: Order, move: sortable.Move<Size>) -> Order {
  move.apply(edit order, place => place)
  order
}

fn is_hand_in(event: browser.PointerEvent) -> Bool {
  event.target?.as<Element>()?.id == hand_in_button
}
