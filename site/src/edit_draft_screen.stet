// Where an editor writes the paragraphs, rates them and picks the limits.
import calls
import drafts as unsaved
import editing { Draft }
import icons { Icon }
import router
import widgets/dialog
import ../../share/entries { Importance }
import ../../share/exercise_draft { DraftParagraph, max_paragraphs }
import ../../share/words { count_words }
import ../../src/drafts
import ./layout { Field, Shell }

// What this browser has kept of changes to a draft, from any of its tabs.
pub fn unsaved_edits(id: Str) -> List<unsaved.Summary> {
  unsaved.all.filter(it => it.path == "/drafts/{id}/edit")
}

view EditDraftScreen(id: Text) at "/drafts/{id}/edit" in Shell {
  live saved = await Server.drafts.get(id)
  live decision = calls.deciding_on(@saved)
  var draft = Draft.of(@saved)
  live words = @draft.paragraphs.sum(it => count_words(it.text.text()))

  fn delete() {
    if await dialog.confirm("Delete this draft?", accept: "Delete", is_destructive: true) {
      await Server.drafts.delete(id, @decision.seen)
      for edits in unsaved_edits(id) { unsaved.discard(edits) }
      router.replace("/")
    }
  }

  <title>"Edit {@saved.headline}"</title>
  <header>
    <hgroup>
      <h1>"Edit the draft"</h1>
      <p>
        "Trainees get the paragraphs shuffled. Importance, notes and limits stay hidden until you close."
      </p>
    </hgroup>
    <button class="ghost" on.click={await delete()}>
      <Icon name={icons.trash}/>"Delete draft"
    </button>
  </header>
  <form
    class="draft-form"
    edits={edit @draft}
    key={id}
    on.submit={
      await Server.drafts.save(id, form)
      router.push("/drafts/{id}")
    }
  >
    <div class="stack">
      <unsaved.Autosave name="draft"/>
      <Field label="Headline" class="prose" value={edit @draft.headline} required/>
      <div>
        <label>
          "Briefing"
          <textarea
            rows="2"
            placeholder="Optional. Who is the paper for, and when does it come out?"
            value={edit @draft.briefing}
          ></textarea>
        </label>
      </div>
      for i, _ in @draft.paragraphs {
        <ParagraphFields
          number={i + 1}
          paragraph={edit @draft.paragraphs[i]}
          on.remove={_ = @draft.paragraphs.remove(i)}
        />
      }
      <button
        type="button"
        disabled={@draft.paragraphs.size >= max_paragraphs}
        on.click={@draft.paragraphs.add().id.set(Random.below(1 << 50))}
      >
        <Icon name={icons.plus}/>"Add a paragraph"
      </button>
    </div>
    <aside class="card stack">
      <hgroup>
        <h2>"Word limits"</h2>
        <p>
          "{@draft.paragraphs.size.with_noun("paragraph", "paragraphs")}, {@words.with_noun("word", "words")}"
        </p>
      </hgroup>
      <Field label="Short limit" inputmode="numeric" value={edit @draft.short_limit}/>
      <Field label="Medium limit" inputmode="numeric" value={edit @draft.medium_limit}/>
      <Field label="Long limit" inputmode="numeric" value={edit @draft.long_limit}/>
      <small class="muted">
        "About a quarter, a half and three quarters of the story works well."
      </small>
      <button class="primary">"Save and preview"</button>
    </aside>
  </form>
}

view ParagraphFields(number: Int, edit paragraph: Draft<DraftParagraph>, on.remove) {
  <div class="card stack paragraph-fields">
    <div class="row">
      <strong>"Paragraph {number}"</strong>
      <small class="muted word-count">
        {count_words(@paragraph.text.text()).with_noun("word", "words")}
      </small>
      <button
        type="button"
        class="ghost icon small end"
        aria-label="Remove paragraph {number}"
        on.click={on.remove()}
      >
        <Icon name={icons.x}/>
      </button>
    </div>
    <div>
      <textarea
        class="prose"
        rows="2"
        aria-label="Paragraph {number}"
        value={edit @paragraph.text}
      ></textarea>
    </div>
    // Without a name of their own, the arrow keys would run on into the next paragraph's buttons.
    <fieldset class="importance-choices">
      <legend class="sr-only">"Importance of paragraph {number}"</legend>
      for importance in Importance.all {
        <label class="importance-{importance.points}">
          <input
            type="radio"
            name="importance-{@paragraph.id.text()}"
            value={importance}
            checked={edit @paragraph.importance}
          />
          {importance.label}
        </label>
      }
    </fieldset>
    <div>
      <input
        aria-label="Why paragraph {number} matters"
        placeholder="Why it matters, or doesn't. Optional, and shown at the reveal."
        value={edit @paragraph.note}
      />
    </div>
  </div>
}
