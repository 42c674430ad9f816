// The first screen's list of someone's classes.
import locale
import router
import widgets/toasts
import ../../src/classes { ListedClass }
import ./layout { Field }
import ./person_name { PersonName }

pub view ClassList(classes: List<ListedClass>, is_editor: Bool) {
  <section class="classes stack">
    <h2 class="kicker">"Your classes"</h2>
    if classes.is_empty() {
      <p class="muted">"You aren't in a class yet."</p>
    } else {
      <ul>
        for class in by_name(classes) { <ClassRow listed={class}/> }
      </ul>
    }
    <div class="columns">
      <JoinForm/>
      if is_editor {
        <NewClassForm on.create={router.push("/classes/{value}")}/>
      }
    </div>
  </section>
}

pub fn by_name(take classes: List<ListedClass>) -> List<ListedClass> {
  locale.sort_by(edit classes, it => it.name)
  classes
}

view ClassRow(listed: ListedClass) {
  <li>
    if listed.is_mine {
      <a class="class-name" href="/classes/{listed.id}">{listed.name}</a>
      <small class="muted">"Yours"</small>
    } else {
      <span class="class-name">{listed.name}</span>
      <small class="muted">"With " <PersonName name={listed.editor_name}/></small>
    }
  </li>
}

view JoinForm() {
  // A code isn't kept on the device, where the next person to use it might find it.
  <form
    class="inline-form"
    data-never-store=""
    on.submit={
      name = await Server.classes.join(form)
      form.reset()
      toasts.show("You're in {name}.", kind: :success)
    }
  >
    <Field
      label="Class code"
      name="code"
      required
      autocomplete="off"
      autocapitalize="characters"
      spellcheck="false"
    />
    <button>"Join class"</button>
  </form>
}

// `on.create` gets the new class's id.
pub view NewClassForm(on.create: Text) {
  <form
    class="inline-form"
    on.submit={
      id = await Server.classes.create(form)
      form.reset()
      await on.create(id)
    }
  >
    <Field label="Name of a new class" name="name" required autocomplete="off"/>
    <button>"Create class"</button>
  </form>
}
