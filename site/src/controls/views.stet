// The controls for how the cocoon is looked at.
import icons { Icon }
import ../viewer { Showing }

pub view Views() {
  <div class="views" role="toolbar" aria-label="View">
    for showing in Showing.all {
      <button
        class="ghost"
        aria-pressed={viewer.showing == showing}
        data-tip={showing.tip}
        on.click={viewer.show(showing)}
      >
        {showing.label}
      </button>
    }
    <hr/>
    <button
      class="ghost"
      aria-pressed={viewer.is_close_up}
      data-tip="Stay with the tip of the thread"
      on.click={viewer.toggle_close_up()}
    >
      <Icon name={icons.zoom_in}/>
      <span class="word">"Close up"</span>
    </button>
    <button
      class="icon ghost"
      aria-label="Whole scene"
      data-tip="Whole scene"
      disabled={viewer.is_home}
      on.click={viewer.go_home()}
    >
      <Icon name={icons.maximize}/>
    </button>
  </div>
}
