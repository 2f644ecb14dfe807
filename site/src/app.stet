import widgets/toasts
import ./hand
import ./views/board { Board, Legend }
import ./views/controls { Controls }
import ./views/receivers { Deck }
import ./views/selection { Selection }
import ./views/verdict { Verdict }

view Page() {
  <main class="dark" on.keydown.escape={hand.let_go()}>
    <header>
      <hgroup>
        <h1>"Listening Gate Planner"</h1>
        <p>"Moor fourteen receivers so that no tagged sturgeon reaches the sea unheard."</p>
      </hgroup>
    </header>
    <div class="chart-table">
      <Board/>
      <Deck><Selection/></Deck>
      <Legend/>
    </div>
    <aside>
      <Verdict/>
      <Controls/>
    </aside>
    <toasts.ToastList/>
  </main>
}
