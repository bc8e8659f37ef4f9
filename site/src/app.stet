// The page: the dish on one side, and the waiter's pad on the other.
import widgets/dialog
import widgets/toasts
import widgets/tooltips
import ./hand { EndButtons }
import ./help { Help }
import ./menu { Masthead }
import ./pad { Pad }
import ./picture { Picture }
import ./play

view Page() {
  <main class="bistro" on.keydown={help.hear_key(event)}>
    <Masthead/>
    <section class="place" aria-label="The dish">
      <div class="dish">
        <Picture/>
        if play.is_slate_out { <SlateButton/> } else if not play.game.is_solved { <EndButtons/> }
      </div>
    </section>
    <Pad/>
    <Help/>
    <dialog.ConfirmDialog/>
    <toasts.ToastList/>
    <tooltips.Tooltips/>
  </main>
}

// A press anywhere on the slate puts it away.
view SlateButton() {
  <button class="plain slate-cover" on.click={play.put_slate_away()}>
    <span>"Back to the dish"</span>
  </button>
}
