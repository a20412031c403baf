// The dialog in which the listener names and deletes their earlier attics.
import icons { Icon }
import widgets/dialog
import ./earlier { Entry, Name, longest_name }
import ./earlier_store

var is_open = false

pub fn open() { @is_open = true }

action ask_to_delete(entry: Entry) {
  skip if running

  question = "Delete “{entry.label()}”?"
  if await dialog.confirm(question, accept: "Delete", is_destructive: true) {
    earlier_store.delete(entry)
  }
}

pub view EarlierDialog() {
  if @is_open {
    <dialog.Dialog aria-label="Your earlier attics" on.close={@is_open = false}>
      <h2>"Your earlier attics"</h2>
      <ul class="list" aria-label="Earlier attics" tabindex="-1" autofocus>
        for entry in earlier_store.entries { <Row entry={entry}/> }
        if earlier_store.entries.is_empty() { <li class="muted">"There are none left."</li> }
      </ul>
      <footer><button on.click={@is_open = false}>"Close"</button></footer>
    </dialog.Dialog>
  }
}

view Row(entry: Entry) {
  var is_renaming = false

  <li>
    <div class="label">{entry.label()}</div>
    <button class="ghost icon" aria-label="Rename {entry.label()}" on.click={@is_renaming = true}>
      <Icon name={icons.pencil}/>
    </button>
    <button class="ghost icon" aria-label="Delete {entry.label()}" on.click={ask_to_delete(entry)}>
      <Icon name={icons.trash_2}/>
    </button>
    if @is_renaming {
      <RenameDialog entry={entry} on.close={@is_renaming = false}/>
    }
  </li>
}

view RenameDialog(entry: Entry, on.close) {
  var typed: Text = entry.name else ""
  live name = Name.read(@typed)

  fn save() {
    accepted = @name else return
    earlier_store.rename(entry, accepted)
    on.close()
  }

  <dialog.Dialog aria-label="Rename {entry.label()}" on.close={on.close()}>
    <h2>"Name this attic"</h2>
    <p>{entry.label()}</p>
    <form on.submit={save()}>
      <label>
        "Name"
        <input autofocus autocomplete="off" aria-invalid={@name is none} value={edit @typed}/>
      </label>
      if @name is none {
        <p class="danger" role="alert">
          "That's too long. A name can have up to {longest_name} characters."
        </p>
      } else {
        <p class="muted">"Leave it blank for “Your attic {entry.number}”."</p>
      }
      <footer>
        <button type="button" on.click={on.close()}>"Cancel"</button>
        <button class="primary">"Save"</button>
      </footer>
    </form>
  </dialog.Dialog>
}
