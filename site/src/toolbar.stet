import icons { Icon }
import widgets/menus
import ./earlier_dialog
import ./earlier_store
import ./help
import ./links
import ./piece { Preset }
import ./playback
import ./studio

pub view Transport() {
  <div class="row">
    <button class="primary play" on.click={playback.toggle()}>
      if playback.is_playing {
        <Icon name={icons.pause}/>
        "Pause"
      } else {
        <Icon name={icons.cloud_rain}/>
        "Let it rain"
      }
    </button>
    <button
      class="ghost icon"
      aria-label="Play one beat"
      data-tip="Play one beat"
      on.click={playback.step()}
    >
      <Icon name={icons.step_forward}/>
    </button>
    <StartOver/>
    <Counter/>
  </div>
}

view Counter() {
  <span class="beat">
    if studio.repeat is some(last) and studio.attic.beat <= last {
      "Beat {studio.attic.beat} of {last}"
    } else {
      "Beat {studio.attic.beat}"
    }
  </span>
}

view StartOver() {
  <button
    class="ghost icon"
    aria-label="Start over"
    data-tip="Start over with dry pans"
    on.click={studio.start_over()}
  >
    <Icon name={icons.rotate_ccw}/>
  </button>
}

pub view PieceTools() {
  <div class="row tools">
    <AtticsMenu/>
    <button
      class="ghost icon"
      aria-label="Undo"
      data-tip="Undo"
      disabled={not studio.history.can_undo()}
      on.click={studio.undo_change()}
    >
      <Icon name={icons.undo_2}/>
    </button>
    <button
      class="ghost icon"
      aria-label="Redo"
      data-tip="Redo"
      disabled={not studio.history.can_redo()}
      on.click={studio.redo_change()}
    >
      <Icon name={icons.redo_2}/>
    </button>
    <button class="ghost" on.click={links.copy_link()}>
      <Icon name={icons.link}/>"Copy a link"
    </button>
    <button class="ghost icon" aria-label="Help" data-tip="Help" on.click={help.open()}>
      <Icon name={icons.info}/>
    </button>
  </div>
}

view AtticsMenu() {
  <menus.Menu class="ghost">
    view label() {
      <Icon name={icons.house}/>
      "Attics"
    }
    for preset in Preset.all {
      <menus.MenuItem on.click={studio.open(preset.piece())}>{preset.label}</menus.MenuItem>
    }
    if not earlier_store.entries.is_empty() {
      <hr/>
      <menus.MenuItem aria-haspopup="dialog" on.click={earlier_dialog.open()}>
        <Icon name={icons.pencil}/>"Name or delete your attics…"
      </menus.MenuItem>
    }
    for entry in earlier_store.entries {
      <menus.MenuItem on.click={studio.open(entry.piece)}>
        <span class="own">{entry.label()}</span>
      </menus.MenuItem>
    }
  </menus.Menu>
}
