// How many mushrooms have been picked this year, or until one has, how to pick.
import ./play
import ./rules/game { basket_size }

pub view Basket() {
  live count = play.game.basket().size

  <div class="basket">
    <p aria-live="polite">
      if @count == 0 {
        "Tap a mushroom to pick it. It’s free."
      } else {
        <b>"Basket: " <span>"{@count} of {basket_size}"</span></b>
      }
    </p>
    if @count > 0 { <button on.click={play.put_back()}>"Put back"</button> }
  </div>
}
