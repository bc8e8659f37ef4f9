// The page: the dish on one side, and the waiter's pad on the other.
import browser
import widgets/dialog
import widgets/toasts
import widgets/tooltips
import ./hand { EndButtons }
import ./help { Help }
import ./menu { Masthead }
import ./pad { Pad }
import ./picture { Picture }
import ./play
import ./show

// How many pixels at the foot of the window the toasts take up.
var toast_room = 0.0

fn measure_toasts(page: HTMLElement) {
  list = page.query_selector(".toasts") else panic("the page has its list of toasts")
  ResizeObserver(_ => {
    box = list.get_bounding_client_rect()
    @toast_room = if box.height == 0.0 { 0.0 } else { F64(Window.size().1) - box.top }
  }).observe(list)
}

view Page() {
  <main
    class="bistro"
    style.--toast-room="{@toast_room}px"
    on.mount={measure_toasts(element)}
    on.keydown={help.hear_key(event)}
  >
    <Masthead/>
    <section class="place" aria-label="The dish">
      <div class="dish">
        <Picture/>
        if show.is_slate_out {
          <SlateButton/>
        } else if not play.game.is_solved {
          <EndButtons end_count={play.board.size()} on.join={play.join(value.0, value.1)}/>
        }
      </div>
    </section>
    <Pad/>
    <Help/>
    <dialog.ConfirmDialog/>
    <toasts.ToastList/>
    <tooltips.Tooltips popup_class="tip"/>
  </main>
}

// A press anywhere on the slate puts it away.
view SlateButton() {
  <button class="plain slate-cover" on.click={play.put_slate_away()}>
    <span>"Back to the dish"</span>
  </button>
}
