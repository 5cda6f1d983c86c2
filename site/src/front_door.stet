// What a visitor sees: what the app is for, and the form to sign in.
import icons { Icon }
import ./sign_in { SignInForm }

pub view FrontDoor() {
  <main>
    <div class="stack">
      <h1><Icon name={icons.hourglass}/>"Reprieve"</h1>
      <p class="motto">"To keep an unreliable test, promise to fix it."</p>
      <ol>
        <li class="notice">
          <strong>"A contributor proposes"</strong>"switching off a test that fails at random."
        </li>
        <li class="blocked">
          <strong>"A maintainer can block that,"</strong>
          "by pledging days from their allowance to repair it."
        </li>
        <li class="clear">
          <strong>"When the days run out,"</strong>"the project lead is free to go ahead."
        </li>
      </ol>
    </div>
    <SignInForm/>
  </main>
}
