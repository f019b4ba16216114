// The controls for how the cocoon is looked at.
import icons { Icon }
import widgets/menus
import ../breed { Breed }
import ../looks { Showing }
import ../viewer

pub view Views() {
  <div class="views" role="toolbar" aria-label="View">
    for showing in Showing.all {
      <button
        class="ghost"
        aria-pressed={looks.showing == showing}
        data-tip={showing.tip}
        on.click={looks.show(showing)}
      >
        {showing.label}
      </button>
    }
    <menus.Menu class="icon ghost" aria-label="Color of the silk" data-tip="Color of the silk">
      view label() { <Icon name={icons.palette}/> }
      for breed in Breed.all {
        <menus.RadioItem checked={looks.breed == breed} on.click={looks.choose_breed(breed)}>
          {breed.label}
        </menus.RadioItem>
      }
    </menus.Menu>
    <hr/>
    <button
      class="ghost"
      aria-pressed={viewer.is_close_up}
      data-tip="Stay with the tip of the thread"
      on.click={viewer.toggle_close_up()}
    >
      <Icon name={icons.zoom_in}/>
      <span class="word">"Close up"</span>
    </button>
    <button
      class="icon ghost"
      aria-label="Whole scene"
      data-tip="Whole scene"
      disabled={viewer.is_home}
      on.click={viewer.go_home()}
    >
      <Icon name={icons.maximize}/>
    </button>
  </div>
}
