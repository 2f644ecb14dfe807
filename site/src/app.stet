import widgets/toasts
import ./views/board { Board, Legend }
import ./views/controls { Controls }
import ./views/receivers { Deck }
import ./views/verdict { Verdict }

view Page() {
  <main class="dark">
    <header>
      <hgroup>
        <h1>"Listening Gate Planner"</h1>
        <p>"Moor fourteen receivers so that no tagged sturgeon reaches the sea unheard."</p>
      </hgroup>
    </header>
    <div class="chart-table">
      <Board/>
      <Deck><p class="muted">"Drag a receiver onto the water."</p></Deck>
      <Legend/>
    </div>
    <aside>
      <Verdict/>
      <Controls/>
    </aside>
    <toasts.ToastList/>
  </main>
}
