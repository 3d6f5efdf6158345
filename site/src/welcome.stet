// What a visitor sees, and a short account of how the board works.
import icons { Icon }
import ./sign_in { SignInForm }

pub view Welcome() {
  <main class="welcome">
    <div class="stack">
      <Icon name={icons.cloud_sun_rain}/>
      <h1>"The Post That Moved Us"</h1>
      <p class="muted">"Good arguments get their credit when the weather arrives."</p>
      <HowItWorks/>
    </div>
    <SignInForm/>
  </main>
}

pub view HowItWorks() {
  <ol class="steps">
    <li>
      <strong>"Give your odds."</strong>
      "The shift lead poses a question. Everyone answers with a percentage, and argues their case."
    </li>
    <li>
      <strong>"Name what moved you."</strong>
      "Until the cutoff you can change your number, by crediting one colleague's post each time."
    </li>
    <li>
      <strong>"See who was right."</strong>
      "If a post takes you from 30% to 55% and it snows, that post earns 25 points. If it stays dry, it loses them."
    </li>
  </ol>
}
