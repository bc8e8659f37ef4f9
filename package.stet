stet 56 sha384:658c0ceddce032c2ec93ad0d6c2df790ca35b82e3f3ce2910de0543e517042ed50e513aa28f6096ac7d51be6bb79e9c1

// The sites that the page may load from or send to. It checks each address against this as it runs (stet doc NEEDS, Pages).
limits site
  may connect to self

  // Other code could learn the noodles by serving the dish again, by questioning a copy of the game,
  // by reading it as it's saved, or by comparing it with one that's decoded from a guess.
  only site/src/rules/meal may use site/src/rules/pairing.Pairing.shuffled, site/src/rules/game.Game.new
  only site/src/rules/diary may use site/src/rules/meal.Meal.serve
  only site/src/meals may use site/src/rules/diary.Diary.serve
  only site/src/play may use site/src/meals.make_move
  only site/src/play may use site/src/rules/game.Game.ask, site/src/rules/game.Game.name
  nobody may use site/src/rules/game.answers_alike, site/src/rules/game.refuses_alike
  nobody may use site/src/rules/game.leaves_no_trace
  only site/src/meals may use json.encode, json.decode, json.try_decode, Storage

  // The rules never see where a noodle lies, so no crossing can affect an answer.
  only site/src/art/, site/src/hand, site/src/picture, site/src/show may use site/src/art/

ui site/
