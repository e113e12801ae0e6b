// Shows the words that stand on the plain, beside the stages, the depots and the lights.
import shading { Vec2 }
import ./game
import ./placing { place_words }
import ./pointer
import ./reckoning
import ./sheet { Sheet, figure, small_print }

pub view Signs() {
  live sheet = Sheet.of(pointer.sight)
  live placed = place_words(game.chart, game.shown, game.plan, @sheet, reckoning.is_open)

  <div class="signs" class.cramped={@sheet.is_cramped()}>
    for line in game.plan key line.stage.to {
      if @placed.find(:sign(line.stage.to)) is some(word) {
        <Sign at={word.room.middle}>
          <p class="shuttles" class.impossible={line.is_impossible()}>
            <b>{figure(line)}</b>
            if word.has_small_print { " "<small>{small_print(game.chart, line)}</small> }
          </p>
        </Sign>
      }
    }
    for number, post in game.shown.posts key number {
      if post.has_depot and @placed.find(:letter(number)) is some(word) {
        <Sign at={word.room.middle}><p class="depot-name">{reckoning.name_of(number)}</p></Sign>
      }
    }
    for light in game.chart.lights key light.name {
      <Sign at={@sheet.name_room(light).middle}>
        <p class="light-name"><b>{light.name}</b>" "<small>"{light.lamp} a night"</small></p>
      </Sign>
    }
  </div>
}

view Sign(at: Vec2, children: view()) {
  pixel = pointer.sight.to_screen(at).to_f64()

  <div class="sign" style.left="{pixel.x}px" style.top="{pixel.y}px">children()</div>
}
