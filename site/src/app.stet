import icons { Icon }
import ./art/people { CameoShape }
import ./desk
import ./views/facts { Facts }
import ./views/spread { Spread }

view Page() {
  var shows_facts = false

  <div class="light" id="top">
    <CameoShape/>
    <header class="masthead">
      <h1>"You Supply the Clues"</h1>
      <div class="tools">
        <button class="ghost" on.click={@shows_facts = true}>
          <Icon name={icons.users}/>"The facts"
        </button>
      </div>
    </header>
    <Spread story={desk.story} page_number={desk.page_number} on.turn={desk.turn_to(value)}/>
    if @shows_facts { <Facts on.close={@shows_facts = false}/> }
  </div>
}
