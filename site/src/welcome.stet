// What a visitor sees: what the app is for, beside the form for signing in.
import icons { Icon }
import ./sign_in { SignInForm }

pub view Welcome() {
  <main class="welcome">
    <div class="pitch">
      <p class="name"><Icon name={icons.droplets}/>"Room for a Tanker"</p>
      <p class="promise">"A full load, on a day that it fits, before the taps run dry."</p>
      <ol class="wide-only">
        <li><Icon name={icons.ruler}/>"Tell us now and then how much is in your tank."</li>
        <li>
          <Icon name={icons.calendar_range}/>"We work out the days when there's room for a tanker."
        </li>
        <li><Icon name={icons.truck}/>"The dispatcher proposes one, and you confirm it."</li>
      </ol>
    </div>
    <div class="entrance"><SignInForm/></div>
  </main>
}
