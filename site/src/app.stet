// The page: the dish on one side, and the waiter's pad on the other.
import ./hand { EndButtons }
import ./pad { Pad }
import ./picture { Picture }

view Page() {
  <main class="bistro" on.keydown.escape={hand.let_go()}>
    <header class="masthead">
      <h1>"Count the " <em>"Noodle"</em> " Loops"</h1>
    </header>
    <section class="place" aria-label="The dish">
      <div class="dish"><Picture/><EndButtons/></div>
    </section>
    <Pad/>
  </main>
}
