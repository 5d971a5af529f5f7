// What a visitor sees, at any address.
import ./holiday_look { Bunting }
import ./how_it_works { HowItWorks }
import ./sign_in { SignInForm }

pub view Welcome() {
  <Bunting/>
  <main class="welcome">
    <hgroup>
      <h1>"Everyone wants the party room on the same day."</h1>
      <p>"Here's a fair way to settle it."</p>
    </hgroup>
    <div class="form"><SignInForm/></div>
    <HowItWorks/>
  </main>
}
