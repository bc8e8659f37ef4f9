// The page: the dish on one side, and the waiter's pad on the other.
import ./picture { Picture }

view Page() {
  <main class="bistro">
    <header class="masthead">
      <h1>"Count the " <em>"Noodle"</em> " Loops"</h1>
    </header>
    <section class="place" aria-label="The dish">
      <div class="dish"><Picture/></div>
    </section>
  </main>
}
