// A class as its editor sees it. For anyone else the queries are refused.
import editing { Draft }
import icons { Icon }
import widgets/dialog
import widgets/toasts
import ../../share/entries { ClassName }
import ../../src/account
import ../../src/classes
import ../../src/marks
import ./layout { Field, Shell }
import ./marks_table { MarksTable, Member }
import ./person_name { PersonName }

view ClassScreen(id: Text) at "/classes/{id}" in Shell {
  live name = await Server.classes.name(id)
  live marks = await Server.marks.get(id)
  live code_stamp = await Server.classes.code_stamp(id)
  live may_change = await Server.account.is_editor()
  var is_renaming = false
  var asked_about: Member? = none

  fn remove(member: Member) {
    @asked_about = none
    await Server.classes.remove(id, member.member_id)
    toasts.show("They've been removed, and the code has been replaced.", kind: :success)
  }

  <title>{@name}</title>
  <header>
    <hgroup>
      <h1>{@name}</h1>
      <p>"Only you can see this screen."</p>
    </hgroup>
    if @may_change {
      <button on.click={@is_renaming = true}><Icon name={icons.pencil}/>"Rename"</button>
    }
  </header>
  if @is_renaming {
    <RenameDialog id={id} name={@name} on.close={@is_renaming = false}/>
  }
  if @asked_about is some(member) {
    <RemoveDialog member={member} on.accept={await remove(member)} on.close={@asked_about = none}/>
  }
  <CodeSection id={id} stamp={@code_stamp} may_change={@may_change}/>
  <section class="stack">
    <hgroup>
      <h2>"Marks"</h2>
      <p>
        "Each exercise appears once it's closed. A total sets someone's scores against the benchmarks of just the exercises that they handed in."
      </p>
    </hgroup>
    if @marks.rows.is_empty() {
      <p class="empty">"Nobody has joined yet. Give your trainees the code."</p>
    } else {
      <MarksTable marks={@marks} may_remove={@may_change} on.remove={@asked_about = value}/>
    }
  </section>
}

view CodeSection(id: Text, stamp: Text, may_change: Bool) {
  // What she asks to see is one particular code, so any other is folded away.
  var asked_for: Text? = none
  live is_shown = @asked_for == stamp

  fn replace_code() {
    detail = "The old one will stop working. Everyone who has joined stays in the class."
    if await dialog.confirm("Replace the code?", detail: detail, accept: "Replace it") {
      await Server.classes.replace_code(id)
      toasts.show("The code has been replaced.", kind: :success)
    }
  }

  <section class="stack">
    <header>
      <hgroup>
        <h2>"The code"</h2>
        <p>"Anyone who has it can join, so it's folded away in case others can see your screen."</p>
      </hgroup>
      <div class="row">
        <button
          aria-expanded={@is_shown}
          on.click={@asked_for = if @is_shown { none } else { stamp }}
        >
          if @is_shown { "Hide the code" } else { "Show the code" }
        </button>
        if may_change {
          <button class="ghost" on.click={await replace_code()}>"Replace the code"</button>
        }
      </div>
    </header>
    if @is_shown { <Code id={id} stamp={stamp}/> }
  </section>
}

view Code(id: Text, stamp: Text) {
  live loaded = Server.classes.code(id, stamp: stamp)

  if @loaded is some(code) { <p class="code" translate="no">{code}</p> }
}

// `dialog.confirm` takes only text, in which a name can't be set apart.
view RemoveDialog(member: Member, on.accept, on.close) {
  <dialog.AlertDialog
    class="confirm"
    aria-label="Remove this member?"
    aria-describedby="about-removing"
    on.close={on.close()}
  >
    <h2>"Remove this member?"</h2>
    <p id="about-removing">
      <PersonName name={member.name}/>
      if member.email is some(email) { " (" <bdi dir="ltr">{email}</bdi> ")" }
      " will lose sight of this class and its exercises. What they handed in still counts. The code will be replaced, so that they can't use it again."
    </p>
    <div class="confirm-buttons">
      <button type="button" autofocus on.click={on.close()}>"Cancel"</button>
      <button type="button" class="danger" on.click={await on.accept()}>"Remove them"</button>
    </div>
  </dialog.AlertDialog>
}

view RenameDialog(id: Text, name: ClassName, on.close) {
  var draft = Draft.of(name)

  <dialog.Dialog aria-label="Rename this class" on.close={on.close()}>
    <form
      edits={edit @draft}
      key={id}
      on.submit={
        await Server.classes.rename(id, form)
        await on.close()
      }
    >
      <Field label="Name of the class" value={edit @draft} required autocomplete="off"/>
      <footer>
        <button type="button" on.click={on.close()}>"Cancel"</button>
        <button class="primary">"Save"</button>
      </footer>
    </form>
  </dialog.Dialog>
}
