import ../game { Control, game }
import ../minutes { forecast_words }
import ../rules/migrations { Migration }

// Makes a ruling when it's pressed, and has the gym forecast that ruling while it's pointed at.
// It's never truly disabled, so that it keeps the keyboard's focus through a count.
pub view RulingButton(game: game, control: Control, children: view(), ...button) {
  <button
    class.hinted={game.is_hinted(control)}
    aria-description={description(game.is_hinted(control), game.forecast_of(control))}
    aria-disabled={not game.allows(control)}
    on.click={game.press(control)}
    on.pointerenter={game.consider(control)}
    on.pointerleave={game.consider(none)}
    on.focus={game.consider(control)}
    on.blur={game.consider(none)}
    ...
  >
    children()
  </button>
}

// What a screen reader is given in place of the button's glow and its arrows.
fn description(is_hinted: Bool, forecast: [Migration]) -> Text? {
  var sentences = List<Text>()
  if is_hinted { sentences.push("The hint points here.") }
  if not forecast.is_empty() { sentences.push(forecast_words(forecast)) }
  if sentences.is_empty() { none } else { sentences.join(" ") }
}
