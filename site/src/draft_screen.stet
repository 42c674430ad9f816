// A draft as its editor checks it over, before the class gets it.
import calls
import icons { Icon }
import router
import widgets/dialog
import ../../share/cutting { benchmark_order }
import ../../src/classes { ListedClass }
import ../../src/drafts
import ../../src/opening
import ./chart { Chart }
import ./class_list { NewClassForm, by_name }
import ./edit_draft_screen { unsaved_edits }
import ./layout { Shell }
import ./three_cuts { ThreeCuts }

const edits_warning = "You have edits that aren't saved."

view DraftScreen(id: Text) at "/drafts/{id}" in Shell {
  live draft = await Server.drafts.get(id)
  live classes = await Server.classes.list()
  live problems = @draft.problems()
  live decision = calls.deciding_on(@draft)
  live has_edits = not unsaved_edits(id).is_empty()

  fn open(class: ListedClass) {
    warning = if @has_edits { "{edits_warning} The exercise will open without them. " } else { "" }
    detail = "{warning}Everyone in {class.name} will be able to arrange it. Its paragraphs, importances and limits can't change while it's open."
    if await dialog.confirm("Open this exercise?", detail: detail, accept: "Open it") {
      exercise_id = await Server.opening.open(id, class.id, @decision.seen)
      router.replace("/exercises/{exercise_id}")
    }
  }

  <title>{@draft.headline}</title>
  <header>
    <hgroup>
      <h1>{@draft.headline}</h1>
      <p>"This is a draft, which only you can see."</p>
    </hgroup>
    <a class="button" href="/drafts/{id}/edit"><Icon name={icons.pencil}/>"Edit"</a>
  </header>
  if @has_edits {
    <p class="alert warning">
      <span>{edits_warning} " " <a href="/drafts/{id}/edit">"Go to your edits"</a></span>
    </p>
  }
  <ClassPicker
    classes={by_name(@classes.filter(it => it.is_mine))}
    is_finished={@problems.is_empty()}
    on.open={await open(value)}
  />
  if @problems.is_empty() and @draft.limits() is some(limits) {
    story = benchmark_order(@draft.rated_paragraphs())
    <section class="stack">
      <hgroup>
        <h2>"With the most important first"</h2>
        <p>"This order is the benchmark that trainees are compared with."</p>
      </hgroup>
      <Chart story={story} limits={limits}/>
      <ThreeCuts headline={@draft.headline} story={story} limits={limits}/>
    </section>
  } else {
    <section>
      <h2>"Before you can open it"</h2>
      <ul class="list problems">
        for problem in @problems { <li><Icon name={icons.circle_dashed}/>{problem}</li> }
      </ul>
    </section>
  }
}

// Where there's a choice, none is made for them, since the wrong class would see the story at once.
view ClassPicker(classes: List<ListedClass>, is_finished: Bool, on.open: ListedClass) {
  var picked = if classes is [only] { only.id } else { "" }
  var wants_new = false
  live chosen = classes.first_where(it => it.id == @picked)

  <div class="card stack class-picker">
    if not classes.is_empty() {
      <div class="row">
        <label>
          "Class"
          <select value={edit @picked}>
            <option value="" disabled>"Choose a class"</option>
            for class in classes { <option value={class.id}>{class.name}</option> }
          </select>
        </label>
        <button class="ghost" aria-expanded={@wants_new} on.click={@wants_new = not @wants_new}>
          <Icon name={icons.plus}/>"New class"
        </button>
        <button
          class="primary end"
          disabled={not is_finished or @chosen is none or @wants_new}
          on.click={if @chosen is some(class) { await on.open(class) }}
        >
          "Open to the class"
        </button>
      </div>
    } else {
      <p>"An exercise is opened in a class, and you haven't created one yet."</p>
    }
    if @wants_new or classes.is_empty() {
      <NewClassForm on.create={(@picked, @wants_new) = (value, false)}/>
    }
  </div>
}
