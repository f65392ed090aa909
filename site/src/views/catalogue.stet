// The original case and the eight commissions, each as the cover of a book.
import icons { Icon }
import ../address
import ../art/emblems { MethodSign, Suit }
import ../art/people { Cameo, Inspector }
import ../desk { WithDrawer }
import ../rules/clues { left_by }
import ../rules/commission { Commission }
import ../rules/progress { Progress, progress_of }
import ../words/commissions { rulings, title }
import ../words/phrases { and_list, chapter_name }
import ./parts { Folder }

pub view Catalogue(current: Commission, on.close) {
  <Folder title="Commissions" on.close={on.close()}>
    <p>
      "Your editor wants the same mystery again, with some things ruled out. "
      "Keep the Inspector guessing until the last chapter to win one."
    </p>
    <ul>
      for commission in Commission.all {
        <li>
          <WithDrawer commission={commission}>
            view children(own) {
              <Cover
                commission={commission}
                progress={progress_of(own.story, own.books)}
                is_current={commission == current}
                on.open={on.close()}
              />
            }
          </WithDrawer>
        </li>
      }
    </ul>
  </Folder>
}

view Cover(commission: Commission, progress: Progress, is_current: Bool, on.open) {
  subjects = rulings(commission).map(ruling => ruling.subject)

  <a
    class="cover {commission.name} {progress.name}"
    href={address.of_own_book(commission)}
    aria-current={if is_current { "page" }}
    on.click={on.open()}
  >
    <span class="number">
      if commission == :original { "Where it began" } else { "Commission {Int(commission)}" }
    </span>
    <h3>{title(commission)}</h3>
    <Emblems commission={commission}/>
    <span class="without">
      "Rules out " if subjects.is_empty() { "nothing" } else { {and_list(subjects)} }
    </span>
    <span class="length">
      "{left_by(commission, []).size} solutions · to {chapter_name(commission.last_chapter)}"
    </span>
    <span class="progress">
      match progress {
        :not_begun => "Not begun"
        :begun => {
          <Icon name={icons.bookmark}/>"Begun"
        }
        :won => {
          <Icon name={icons.star}/>"Won"
        }
      }
    </span>
  </a>
}

// What's ruled out, crossed through. The original has the Inspector instead.
view Emblems(commission: Commission) {
  <span class="emblems" aria-hidden="true">
    if commission == :original {
      <svg viewBox="-53 -53 106 106">
        <circle class="medal" r="50"/>
        <g clip-path="url(#cameo)"><g transform="translate(-50 -46)"><Inspector/></g></g>
      </svg>
    }
    if commission.guest is some(guest) { <Crossed><Cameo guest={guest}/></Crossed> }
    if commission.method is some(method) {
      <Crossed><g transform="scale(1.5)"><MethodSign method={method}/></g></Crossed>
    }
    if commission.motive is some(motive) {
      <Crossed><g transform="scale(2.8)"><Suit motive={motive}/></g></Crossed>
    }
  </span>
}

view Crossed(children: view()) {
  <svg viewBox="-53 -53 106 106">
    <circle class="medal" r="50"/>
    children()
    <path class="cross" d="M-42 42 42-42"/>
  </svg>
}
