// The button that shows whose education this is, and the dialog behind it.
import icons { Icon }
import unicode
import widgets/dialog
import ./art/dog { Coat }
import ./kennel

pub view NameTag(is_disabled: Bool, on.start_over) {
  var is_open = false

  <button
    class="ghost name-tag"
    aria-label="Your dog, {kennel.name}"
    disabled={is_disabled}
    on.click={@is_open = true}
  >
    <Icon name={icons.dog}/>
    {kennel.name}
    <small class="muted wide-only">
      {kennel.learned.lessons.size.with_noun("lesson", "lessons")}
    </small>
  </button>
  if @is_open {
    <DogForm on.close={@is_open = false} on.start_over={on.start_over()}/>
  }
}

view DogForm(on.close, on.start_over) {
  // A field follows what's saved until it's changed here, since another tab may change it
  // meanwhile.
  var typed_name: Text? = none
  var chosen_coat: Coat? = none
  live name = @typed_name else kennel.name
  live coat = @chosen_coat else kennel.coat
  live trimmed: Text = unicode.trim(@name)

  fn save() {
    if @trimmed.is_empty() { return }
    kennel.restyle(@trimmed, @coat)
    on.close()
  }

  fn start_over() {
    on.start_over()
    on.close()
  }

  <dialog.Dialog aria-label="Your dog" on.close={on.close()}>
    <form on.submit={save()}>
      <h2>"Your dog"</h2>
      <label>"Name" <input maxlength="16" value={@name} on.input={@typed_name = value}/></label>
      <label>
        "Coat"
        <select value={@coat} on.change={@chosen_coat = value}>
          for choice in Coat.all { <option value={choice.name}>{choice.label}</option> }
        </select>
      </label>
      <footer>
        <button type="button" class="ghost danger" on.click={start_over()}>"Start over"</button>
        <button type="button" on.click={on.close()}>"Cancel"</button>
        <button class="primary" disabled={@trimmed.is_empty()}>"Save"</button>
      </footer>
    </form>
  </dialog.Dialog>
}
