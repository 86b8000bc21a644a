// What a visitor sees: what the app is for, beside the form to sign in.
import icons { Icon }
import ./sign_in { SignInForm }

pub view Welcome() {
  <main class="welcome">
    <div class="stack">
      <h1>"I need it by " <mark>"Friday"</mark></h1>
      <p class="pitch">
        "No more poster board emergencies at bedtime. Children ask ahead, and each thing finds a place in the little time that you have."
      </p>
      <ol>
        <li><Icon name={icons.hand}/>"Children post what they need, and when."</li>
        <li><Icon name={icons.clock}/>"You enter the few free slots in your week."</li>
        <li>
          <Icon name={icons.calendar_check}/>
          "They see when to expect it. You see what won't fit."
        </li>
      </ol>
    </div>
    <SignInForm/>
  </main>
}
