// A button for each singer, which hushes them or lets them be heard again.
import icons { Icon }
import ../rules/guests { Guest }
import ../state/choir
import ../state/game
import ./faces { Portrait }

pub view GuestList() {
  <div class="guest-list" role="group" aria-label="Who sings">
    for singer, delay in game.setting.delays key singer {
      guest = Guest.all[singer]
      is_hushed = choir.hushed.has(singer)
      <button
        class="plain"
        aria-pressed={not is_hushed}
        data-tip="Comes in on beat {delay + 1}. Press to {if is_hushed { "hear" } else { "hush" }} this voice."
        style.border-color={guest.color}
        on.click={choir.toggle_hushed(singer)}
      >
        <Portrait guest={guest}/>
        if delay == 0 { {guest.label} } else { "{guest.label} +{delay}" }
        if is_hushed { <Icon name={icons.volume_x}/> }
      </button>
    }
  </div>
}
