// The first screen, which has every open proposal.
import ../../src/board
import ./layout { Shell }

view BoardScreen() at "/" in Shell {
  live open = await Server.board.open()

  <main class="flow">
    <header>
      <h1>"Open proposals"</h1>
      <a class="button primary" href="/propose">"New proposal"</a>
    </header>
    <ul class="list">
      for card in @open.cards {
        <li><a href="/proposals/{card.number}">{card.test_name}</a></li>
      }
    </ul>
  </main>
}
