// Where an editor starts an exercise, usually by pasting a published story.
import drafts as unsaved
import editing { Draft }
import router
import ../../share/entries { Headline }
import ../../src/drafts
import ./layout { Field, Shell }

data Story { headline: Headline, pasted: Text }

fn open_editor(id: Str) { router.replace("/drafts/{id}/edit") }

view NewDraftScreen() at "/new" in Shell {
  var story = Draft<Story>.blank()

  fn create(typed: Story) -> Text { await Server.drafts.create(typed.headline, typed.pasted) }

  <title>"New exercise"</title>
  <header>
    <hgroup>
      <h1>"New exercise"</h1>
      <p>"Paste a story or your own loose facts. Next you'll rate them and pick the limits."</p>
    </hgroup>
    <div class="row">
      <button on.click={open_editor(await Server.drafts.create_sample())}>
        "Use a sample story"
      </button>
      <small class="muted">"Every editor can see this story's answers."</small>
    </div>
  </header>
  <form
    class="card"
    edits={edit @story}
    key={1}
    on.submit={
      id = await create(form)
      form.reset()
      open_editor(id)
    }
  >
    <unsaved.Autosave name="story"/>
    <Field label="Headline" value={edit @story.headline} required autocomplete="off" autofocus/>
    <div>
      <label>
        "Paragraphs"
        <textarea
          value={edit @story.pasted}
          class="prose pasted"
          placeholder="One paragraph to a line, in any order. Trainees get them shuffled."
        ></textarea>
      </label>
    </div>
    <footer><button class="primary">"Create draft"</button></footer>
  </form>
}
