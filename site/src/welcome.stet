// What a visitor sees in place of any screen that needs an account.
import ./layout { Brand }
import ./sign_in { SignInForm }

pub view Welcome() {
  <main class="welcome">
    <div class="stack">
      <Brand/>
      <h1>"The way you sign in is changing. Let's find a way that works for you."</h1>
      <ol class="steps">
        <li>"Tick what you can do. It takes about two minutes."</li>
        <li>"See the sign-in methods that suit you, step by step."</li>
        <li>"Tell us when one has worked, or ask for more time."</li>
      </ol>
      <p class="muted">"Only you and the accessibility team can see your answers."</p>
    </div>
    <SignInForm/>
  </main>
}
