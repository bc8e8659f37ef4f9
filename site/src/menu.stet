// The title, the choice of portion, and ordering a new dish.
import browser
import icons { Icon }
import router
import widgets/dialog
import widgets/toasts
import ./help
import ./meals
import ./play
import ./rules/meal { Dish, DishNumber, Portion }
import ./words

task open {
  if meals.is_save_unreadable {
    warn("Your saved games couldn't be read, so this is a fresh start.")
  }

  meals.open()
  if router.query("dish") is none and router.query("portion") is none { return }
  linked = linked_dish()

  // The link has done its job, and a reload mustn't bring its dish back in place of a later one.
  router.replace("/")
  match linked {
    some(dish) => order(dish)
    none => warn("That link doesn't name a dish, so this one isn't the one that was shared.")
  }
}

// All hidden dishes look alike, so the player can't see for themselves that theirs is another.
fn warn(text: Str) { toasts.show(text, kind: :warning, duration: 0s) }

fn linked_dish() -> Dish? {
  portion = try Portion.from_name(router.query("portion") else "dinner")
  Dish { portion, number: try DishNumber.of(try router.query("dish")?.to_int()) }
}

// A dish that's already being played is taken up where it was left.
action order(dish: Dish) {
  skip if running

  meals.switch_to(dish.portion)

  // Another tab may change the dish while the question is open, and a yes isn't about that one.
  var given_up: Dish? = none
  while play.is_under_way and play.dish != dish and play.dish != given_up {
    given_up = play.dish
    is_sure = await dialog.confirm(
      "Send your dish back for another?",
      detail: "You haven't solved it yet, and your tests of it will be lost.",
      accept: "Send it back",
      decline: "Keep it",
    )
    if not is_sure { return }
    meals.catch_up()
  }

  if play.dish != dish { meals.serve(dish.number) }
}

pub fn order_another() { order(meals.any_dish(play.dish.portion)) }

// The link says which dish to serve, and has none of this player's tests.
pub action share() {
  skip if running

  link = "{window.location.origin}/?dish={play.dish.number}&portion={play.dish.portion.name}"
  challenge = words.challenge(play.game, play.hint_count, play.is_second_helping)
  if await Clipboard.write("{challenge} {link}") {
    toasts.show("Copied a link to this dish.", kind: :success)
  } else {
    toasts.show("This browser wouldn't copy the link, so here it is: {link}", duration: 0s)
  }
}

pub view Masthead() {
  <header class="masthead dark">
    <h1>"Count the " <em>"Noodle"</em> " Loops"</h1>
    <div class="menu">
      <div class="segmented" role="group" aria-label="Portion">
        for portion in Portion.all {
          <button aria-pressed={portion == play.dish.portion} on.click={meals.switch_to(portion)}>
            {portion.label}
          </button>
        }
      </div>
      <IconButton label="New dish" on.click={order_another()}>
        <Icon name={icons.refresh_cw}/>
      </IconButton>
      <IconButton label="Share this dish" on.click={share()}>
        <Icon name={icons.share_2}/>
      </IconButton>
      <IconButton label="How to play" on.click={help.open()}>
        <Icon name={icons.circle_question_mark}/>
      </IconButton>
    </div>
  </header>
}

view IconButton(label: Str, children: view(), ...button) {
  <button class="ghost icon" aria-label={label} data-tip={label} ...>children()</button>
}
