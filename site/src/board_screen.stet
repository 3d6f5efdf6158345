// The first screen, which lists the office's questions.
import icons { Icon }
import locale
import ../../src/account
import ../../src/board
import ./layout { Office }

view BoardScreen() at "/" in Office {
  live me = await Server.account.me()
  live cards = await Server.board.cards()

  <header>
    <h1>"The board"</h1>
    if @me.is_lead {
      <a class="button primary" href="/ask"><Icon name={icons.plus}/>"Pose a question"</a>
    }
  </header>
  if @cards.is_empty() { <p class="empty">"No question is open right now."</p> }
  <ul class="list">
    for card in @cards {
      <li>
        <h3><a href="/questions/{card.id}">{card.title}</a></h3>
        <small>{locale.date_time(card.cutoff)}</small>
      </li>
    }
  </ul>
}
