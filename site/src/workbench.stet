// Where a trainee puts the paragraphs in order.
import locale
import extra/sortable
import ../../share/order { Order }
import ../../share/passage { Passage, letter }
import ../../src/exercises { ShownExercise }
import ../../src/versions { HandedIn, MyWork }
import ./arranging { arrangement, handing_in }
import ./paragraph_parts { word_count }
import ./person_name { PersonName }
import ./sorting { hand_in_button, sorter }

pub view Workbench(exercise: ShownExercise, work: MyWork) {
  live story = arrangement(exercise.id, work.order)
  live list = sorter(@story.order, on.reorder: @story.change_to(value))

  <div class="workbench">
    <sortable.Column board={@list.board} index={0} label="Your story">
      view row(place) {
        <Slip
          place={place}
          passage={exercise.passages[place]}
          ends_at={words_through(exercise.passages, @story.order, place)}
        />
      }
    </sortable.Column>
    <aside>
      <Instructions editor_name={exercise.editor_name}/>
      <div class="stack">
        <HandIn id={exercise.id} story={@story} list={@list} handed_in={work.handed_in}/>
      </div>
    </aside>
  </div>
}

view Instructions(editor_name: Str) {
  <div class="card stack instructions">
    <h2>"What has to survive?"</h2>
    <p>
      "Drag the paragraphs into order. When "
      <PersonName name={editor_name}/>
      " closes the exercise, your story will be cut from the bottom to three secret lengths."
    </p>
    <p class="muted">"A cut keeps whole paragraphs, and stops at the first that doesn't fit."</p>
  </div>
}

view HandIn(id: Text, story: arrangement, list: sorter, handed_in: HandedIn?) {
  live press = handing_in(id, handed_in)

  // While a later one may have arrived, there's no telling whether this still counts.
  live counted = if @press.is_sending or @press.is_in_doubt { none } else { handed_in }
  live is_done = @counted?.order == list.as_drawn

  // The buttons come first, so that a message which comes or goes can't move them under a press.
  if not @is_done {
    <button id={hand_in_button} class="primary" on.click={await @press.send(list.as_drawn)}>
      if handed_in is none { "Hand in" } else { "Hand in again" }
    </button>
    if @counted is some(version) {
      <button on.click={story.change_to(version.order)}>"Undo my changes"</button>
    }
  }
  <div class="stack hand-in" role="status">
    if @press.has_failed and not @is_done {
      <p class="alert danger">"Your story wasn't handed in."</p>
    }
    if not story.is_saved { <p>"Your moves aren't saved yet."</p> }
    if list.held is some(place) {
      <HowToPutDown place={place} is_dragged={list.board.is_pressed}/>
    } else if @press.is_sending {
      <p>"Handing in…"</p>
    } else if @press.is_in_doubt {
      <p class="alert warning">"Your last hand-in may not have arrived. Please hand in again."</p>
    } else if @counted is some(version) {
      if @is_done {
        <p class="alert success">
          "Handed in on {locale.date_time(version.at)}. You can change it until the exercise closes."
        </p>
      } else {
        <p class="alert warning">
          "You've moved things since you handed in. The earlier order still counts."
        </p>
      }
    } else if story.is_saved {
      <p>"Your moves are saved, but they only count once you hand in."</p>
    }
  </div>
}

view HowToPutDown(place: Size, is_dragged: Bool) {
  if is_dragged {
    <p>"You're dragging paragraph {letter(place)}. Let go to put it down."</p>
  } else {
    <p class="alert held">
      "Paragraph {letter(place)} is picked up. To put it down, press Space or click where it should go. Escape puts it back."
    </p>
  }
}

view Slip(place: Size, passage: Passage, ends_at: Int) {
  <div class="slip">
    <span class="tag">{letter(place)}</span>
    <p class="prose">{passage.text}</p>
    <div class="measure">
      <span class="words">{word_count(passage.words)}</span>
      <span class="running-total muted">"{ends_at} so far"</span>
    </div>
  </div>
}

// The least room in which the paragraph at `place` would be printed.
fn words_through(passages: [Passage], order: Order, place: Size) -> Int {
  position = order.find(place) else panic("an order has every paragraph")
  order[..position + 1].sum(it => passages[it].words)
}
