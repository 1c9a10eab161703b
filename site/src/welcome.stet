// What a visitor sees in place of a screen that needs an account.
import router
import ./example { Example }
import ./sign_in { SignInForm }

pub view Welcome() {
  <div class="welcome">
    <div class="stack pitch">
      <p class="eyebrow">"A number duel for two to six friends"</p>
      <h1>"Every move changes the truth."</h1>
      <p class="lede">
        "Add two digits to a shared line, as a claim about the line itself. Keep your claims true, and ruin everyone else's."
      </p>
    </div>
    <div class="stack entry">
      if router.segments().first() == "join" {
        <p class="alert primary">
          "You've been invited to a game. Sign in or join to take your seat."
        </p>
      }
      <SignInForm/>
    </div>
    <div class="stack taste">
      <Example/>
      <p><a href="/practice">"Play the computer"</a>", with no account."</p>
    </div>
  </div>
}
