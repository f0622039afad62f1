import widgets/tooltips
import ./board { Board }
import ./controls { Controls }
import ./play
import ./words

view Page() {
  <main class="dark game">
    <header>
      <h1>"The Bell on the Ice"</h1>
      <p class="purse">{words.coins(play.chart.coins)}</p>
    </header>
    <Board/>
    <p class="news" role="status">{play.news else "Choose a card to drill a test hole in it."}</p>
    <Controls/>
    <tooltips.Tooltips/>
  </main>
}
