// Writing an exercise. Nobody but its editor knows that a draft exists.
import calls { Edit, Seen }
import server/backend { Staff, Tx }
import server/private_rows { Private }
import ../share/entries { Headline, ParagraphText }
import ../share/exercise_draft { DraftParagraph, ExerciseDraft, max_paragraphs }
import ../share/words { split_paragraphs }
import ./access
import ./sample
import ./state { State }

pub data ListedDraft { key id: Text, headline: Text, paragraph_count: Int }

export query list(editor: Staff, db: State) -> List<ListedDraft> {
  access.drafts(db, editor.id).map(((id, draft)) => ListedDraft {
    id,
    headline: draft.headline,
    paragraph_count: draft.paragraphs.size,
  })
}

export query get(editor: Staff, db: State, id: Text) -> ExerciseDraft {
  access.draft(db, editor.id, id)
}

// Starts a draft from pasted text, which has a paragraph on each line, and returns its id.
export mutation create(
  _: Staff,
  edit db: State,
  edit tx: Tx,
  headline: Headline,
  pasted: Text,
) -> Text {
  add(edit db, edit tx, ExerciseDraft { headline, paragraphs: read_paragraphs(pasted) })
}

export mutation create_sample(_: Staff, edit db: State, edit tx: Tx) -> Text {
  add(edit db, edit tx, sample.ferry_story())
}

// Returns the new draft's id.
pub fn add(edit db: State, edit tx: Tx, draft: ExerciseDraft) -> Text {
  id = tx.new_id()
  db.drafts.insert((tx.user_id, id), Private(tx.user_id, draft))
  id
}

fn read_paragraphs(pasted: Str) -> List<DraftParagraph> {
  lines = split_paragraphs(pasted)
  if lines.size > max_paragraphs {
    fail calls.invalid(
      "That's {lines.size} paragraphs, and an exercise can have up to {max_paragraphs}.",
      field: "pasted",
    )
  }

  var paragraphs = List<DraftParagraph>()
  for i, line in lines {
    text = ParagraphText.of(line)
      else fail calls.invalid("Paragraph {i + 1} is over 1,000 characters.", field: "pasted")
    paragraphs.push(DraftParagraph { id: i, text })
  }

  paragraphs
}

// allow(mass-assignment): The editor sets every field of their own draft.
export mutation save(
  _: Staff,
  edit db: State,
  edit tx: Tx,
  id: Text,
  change: Edit<ExerciseDraft>,
) -> ExerciseDraft {
  claim identical(db, State { ..old db, drafts: db.drafts })

  draft = change.over(access.draft(db, tx.user_id, id))
  db.drafts.put((tx.user_id, id), Private(tx.user_id, draft))
  draft
}

// allow(mass-assignment): `seen` is only compared.
export mutation delete(_: Staff, edit db: State, edit tx: Tx, id: Text, seen: Seen<ExerciseDraft>) {
  claim identical(db, State { ..old db, drafts: db.drafts })

  seen.check_unchanged(access.draft(db, tx.user_id, id))
  db.drafts.remove((tx.user_id, id))
}
