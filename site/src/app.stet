import ./art/people { CameoShape }
import ./rules/clues { left_by }
import ./views/board { Board }

view Page() {
  <main class="light">
    <CameoShape/><Board standing={left_by([])} earlier={left_by([])} preview={none}/>
  </main>
}
