import ./art/people { CameoShape }
import ./desk
import ./views/spread { Spread }

view Page() {
  <div class="light" id="top">
    <CameoShape/>
    <header class="masthead"><h1>"You Supply the Clues"</h1></header>
    <Spread story={desk.story} page_number={desk.page_number} on.turn={desk.turn_to(value)}/>
  </div>
}
