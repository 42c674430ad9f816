// Where an editor starts an exercise, usually by pasting a published story.
import router
import ../../src/drafts
import ./layout { Field, Shell }

fn open_editor(id: Str) { router.replace("/drafts/{id}/edit") }

view NewDraftScreen() at "/new" in Shell {
  <title>"New exercise"</title>
  <header>
    <hgroup>
      <h1>"New exercise"</h1>
      <p>"Paste a story or your own loose facts. Next you'll rate them and pick the limits."</p>
    </hgroup>
    <button on.click={open_editor(await Server.drafts.create_sample())}>
      "Use a sample story"
    </button>
  </header>
  <form class="card" on.submit={open_editor(await Server.drafts.create(form))}>
    <Field label="Headline" name="headline" required autocomplete="off" autofocus/>
    <div>
      <label>
        "Paragraphs"
        <textarea
          name="pasted"
          class="prose pasted"
          placeholder="One paragraph to a line, in any order. Trainees get them shuffled."
        ></textarea>
      </label>
    </div>
    <footer><button class="primary">"Create draft"</button></footer>
  </form>
}
