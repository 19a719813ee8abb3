// What a visitor sees: what the desk does, beside the form to sign in.
import icons { Icon }
import ../../share/names { Name }
import ./comparison { Comparison }
import ./sign_in { SignInForm }

pub view Welcome() {
  <main class="welcome">
    <div class="stack pitch">
      <p class="row wordmark"><Icon name={icons.tickets_plane}/>"Name Desk"</p>
      <h1>"A typo on your ticket? Let's fix it before you fly."</h1>
      <p class="muted">
        "Tell us how your name was booked, and how your passport has it. Our agents can fix a spelling, put your names in the right order or add a middle name. A supervisor looks at anything more."
      </p>
      <Comparison
        booked={Name { given: "Jhon", family: "Smyth" }}
        wanted={Name { given: "John", family: "Smith" }}
      />
    </div>
    <SignInForm/>
  </main>
}
