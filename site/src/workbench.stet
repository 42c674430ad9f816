// Where a trainee puts the paragraphs in order.
import locale
import extra/sortable
import ../../share/order { Order }
import ../../share/passage { Passage, letter }
import ../../src/exercises { ShownExercise }
import ../../src/versions { HandedIn, MyWork }
import ./arranging { arrangement }
import ./handing_in { HandInState, hand_in_sender }
import ./paragraph_parts { word_count }
import ./person_name { PersonName }
import ./sorting { hand_in_button, sorter }

pub view Workbench(exercise: ShownExercise, work: MyWork) {
  live moves = arrangement(exercise.id, work.order)
  live sorting = sorter(@moves.order, on.reorder: @moves.change_to(value))

  <div class="workbench">
    <sortable.Column board={@sorting.board} index={0} label="Your story">
      view row(place) {
        <Slip
          place={place}
          passage={exercise.passages[place]}
          ends_at={words_through(exercise.passages, @moves.order, place)}
        />
      }
    </sortable.Column>
    <aside>
      <Instructions editor_name={exercise.editor_name}/>
      <div class="stack">
        <HandIn id={exercise.id} moves={@moves} sorting={@sorting} handed_in={work.handed_in}/>
      </div>
    </aside>
  </div>
}

view Instructions(editor_name: Str) {
  <div class="card stack instructions">
    <h2>"What has to survive?"</h2>
    <p>
      "Drag the paragraphs into order. When "
      <PersonName name={editor_name}/>
      " closes the exercise, your story will be cut from the bottom to three secret lengths."
    </p>
    <p class="muted">"A cut keeps whole paragraphs, and stops at the first that doesn't fit."</p>
  </div>
}

// Three things vary by themselves: whether her `moves` are saved, whether a paragraph is held in
// the `sorting`, and where her hand-in stands.
view HandIn(id: Text, moves: arrangement, sorting: sorter, handed_in: HandedIn?) {
  live sender = hand_in_sender(id, handed_in, sorting.as_drawn)

  // The buttons come first, so that a message which comes or goes can't move them under a press.
  if @sender.state is not :done(_) {
    <button id={hand_in_button} class="primary" on.click={await @sender.send(sorting.as_drawn)}>
      if handed_in is none { "Hand in" } else { "Hand in again" }
    </button>
  }
  if @sender.state is :moved_since(counted) {
    <button on.click={moves.change_to(counted)}>"Undo my changes"</button>
  }

  // There are up to three messages. The first two are warnings, which nothing else hides. The last
  // says where things stand, unless a paragraph is held, when the order that's drawn isn't final.
  <div class="stack hand-in" role="status">
    if @sender.has_failed { <p class="alert danger">"Your story wasn't handed in."</p> }
    if not moves.is_saved { <p>"Your moves aren't saved yet."</p> }
    if sorting.held is some(place) {
      <HowToPutDown place={place} is_dragged={sorting.board.is_pressed}/>
    } else {
      <WhereThingsStand state={@sender.state} are_moves_saved={moves.is_saved}/>
    }
  </div>
}

view WhereThingsStand(state: HandInState, are_moves_saved: Bool) {
  match state {
    :not_yet => {
      if are_moves_saved {
        <p>"Your moves are saved, but they only count once you hand in."</p>
      }
    }
    :sending => <p>"Handing in…"</p>
    :in_doubt => <p class="alert warning">
      "Your last hand-in may not have arrived. Please hand in again."
    </p>
    :done(at) => <p class="alert success">
      "Handed in on {locale.date_time(at)}. You can change it until the exercise closes."
    </p>
    :moved_since(_) => <p class="alert warning">
      "You've moved things since you handed in. The earlier order still counts."
    </p>
  }
}

view HowToPutDown(place: Size, is_dragged: Bool) {
  if is_dragged {
    <p>"You're dragging paragraph {letter(place)}. Let go to put it down."</p>
  } else {
    <p class="alert held">
      "Paragraph {letter(place)} is picked up. To put it down, press Space or click where it should go. Escape puts it back."
    </p>
  }
}

view Slip(place: Size, passage: Passage, ends_at: Int) {
  <div class="slip">
    <span class="tag">{letter(place)}</span>
    <p class="prose">{passage.text}</p>
    <div class="measure">
      <span class="words">{word_count(passage.words)}</span>
      <span class="running-total muted">"{ends_at} so far"</span>
    </div>
  </div>
}

// The least room in which the paragraph at `place` would be printed.
fn words_through(passages: [Passage], order: Order, place: Size) -> Int {
  position = order.find(place) else panic("an order has every paragraph")
  order[..position + 1].sum(it => passages[it].words)
}
