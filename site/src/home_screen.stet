// The first screen, which lists the exercises.
import icons { Icon }
import ../../src/account
import ../../src/drafts
import ./layout { Shell }

view HomeScreen() at "/" in Shell {
  live is_editor = await Server.account.is_editor()

  <header>
    <hgroup>
      <h1>"Exercises"</h1>
      <p>"Stories are cut from the end. Put what matters first."</p>
    </hgroup>
    if @is_editor {
      <a class="button primary" href="/new"><Icon name={icons.plus}/>"New exercise"</a>
    }
  </header>
  if @is_editor { <Drafts/> }
}

view Drafts() {
  live mine = Server.drafts.list()

  if @mine is some(listed) and not listed.is_empty() {
    <section class="drafts">
      <h2>"Your drafts"</h2>
      <ul class="list">
        for draft in listed {
          <li>
            <div>
              <h3><a href="/drafts/{draft.id}">{draft.headline}</a></h3>
              <small>{draft.paragraph_count.with_noun("paragraph", "paragraphs")}</small>
            </div>
          </li>
        }
      </ul>
    </section>
  }
}
