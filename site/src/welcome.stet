// What a visitor sees. The pitch is a story too, and has been cut from the bottom.
import icons { Icon }
import ./sign_in { SignInForm }

pub view Welcome() {
  <main>
    <div class="pitch">
      <p class="masthead">"Cut from the Bottom"</p>
      <p class="prose lead">
        "Put a story's paragraphs in order, without knowing how much space it will get."
      </p>
      <p class="prose">
        "Then your editor closes the exercise, and you see what survived three cuts."
      </p>
      <div class="cut-line"><Icon name={icons.scissors}/></div>
      <p class="prose muted" aria-hidden="true"><s>"Also, the town hall is on fire."</s></p>
    </div>
    <SignInForm/>
  </main>
}
