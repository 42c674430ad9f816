// A class as its editor sees it. For anyone else the queries are refused.
import editing { Draft }
import icons { Icon }
import widgets/dialog
import ../../share/entries { ClassName }
import ../../src/account
import ../../src/classes
import ./layout { Field, Shell }

view ClassScreen(id: Text) at "/classes/{id}" in Shell {
  live name = await Server.classes.name(id)
  live may_change = await Server.account.is_editor()
  var is_renaming = false

  <title>{@name}</title>
  <header>
    <hgroup>
      <h1>{@name}</h1>
      <p>"Only you can see this screen."</p>
    </hgroup>
    if @may_change {
      <button on.click={@is_renaming = true}><Icon name={icons.pencil}/>"Rename"</button>
    }
  </header>
  if @is_renaming {
    <RenameDialog id={id} name={@name} on.close={@is_renaming = false}/>
  }
}

view RenameDialog(id: Text, name: ClassName, on.close) {
  var draft = Draft.of(name)

  <dialog.Dialog aria-label="Rename this class" on.close={on.close()}>
    <form
      edits={edit @draft}
      key={id}
      on.submit={
        await Server.classes.rename(id, form)
        await on.close()
      }
    >
      <Field label="Name of the class" value={edit @draft} required autocomplete="off"/>
      <footer>
        <button type="button" on.click={on.close()}>"Cancel"</button>
        <button class="primary">"Save"</button>
      </footer>
    </form>
  </dialog.Dialog>
}
