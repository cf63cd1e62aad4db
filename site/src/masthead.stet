// The bar along the top of the page.
import icons { Icon }
import ./address
import ./attention
import ./clock
import ./help
import ./sounds

pub view Masthead() {
  <header class="masthead">
    <h1><a href="/">"Seeds in the Flask"</a></h1>
    <nav>
      <button class="ghost" on.click={address.open_daily()}>
        <Icon name={icons.calendar}/><span>"Daily"</span>
      </button>
      <button class="ghost" on.click={address.open_wild()}>
        <Icon name={icons.dices}/><span>"Wild"</span>
      </button>
      <button
        class="ghost"
        on.click={
          clock.pause()
          attention.reclaim_space_key(event)
          Window.scroll_to("cabinet")
        }
      >
        <Icon name={icons.layout_grid}/>
        <span>"Cabinet"</span>
      </button>
      <button
        class="ghost icon"
        aria-label={if sounds.is_on { "Turn sound off" } else { "Turn sound on" }}
        on.click={
          sounds.toggle()
          attention.reclaim_space_key(event)
        }
      >
        <Icon name={if sounds.is_on { icons.volume_2 } else { icons.volume_x }}/>
      </button>
      <button class="ghost icon" aria-label="How to play" on.click={help.show()}>
        <Icon name={icons.circle_question_mark}/>
      </button>
    </nav>
  </header>
}
