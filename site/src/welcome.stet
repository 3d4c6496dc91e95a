// What a visitor sees.
import icons { Icon }
import ./sign_in { SignInForm }

pub view Welcome() {
  <main class="welcome">
    <div class="stack">
      <p class="wordmark"><Icon name={icons.calendar_clock}/>"Leeway"</p>
      <p class="pitch">"An empty calendar can hide a week of urgent work."</p>
      <p class="muted">
        "Leeway lays your deadlines into your week, and accepts a meeting only when that work still fits. Colleagues see when you can meet, but never what you're working on."
      </p>
      <div class="sketch" aria-hidden="true">
        <span>"Report"</span>
        <span class="booked">"Meeting"</span>
        <span>"Report slides on" <Icon name={icons.arrow_right}/></span>
        <span class="due"><Icon name={icons.flag}/>"Due"</span>
      </div>
    </div>
    <SignInForm/>
  </main>
}
