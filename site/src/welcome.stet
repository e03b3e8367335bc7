// What a visitor sees.
import ./ridge { Ridge }
import ./sign_in { SignInForm }

pub view Welcome() {
  <main class="welcome">
    <div class="banner">
      <Ridge/>
      <h1>"Trail Checkpoint Challenge"</h1>
      <p>
        "Pick your route, find the word at each checkpoint, and get back before the clock runs out."
      </p>
    </div>
    <SignInForm/>
  </main>
}
