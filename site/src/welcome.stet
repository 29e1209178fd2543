// What a visitor sees, at whatever address they came to.
import ./sign_in { SignInForm }
import ./tiles { Square }

pub view Welcome() {
  <main>
    <div class="stack">
      <div aria-hidden="true"><Square side={4} is_large={true}/></div>
      <h1>"Headset Trials in Turn"</h1>
      <p class="muted">
        "Try each prototype, and rate its sharpness and comfort. Testers get different orders, so tired eyes don't always count against the same one."
      </p>
    </div>
    <SignInForm/>
  </main>
}
