// The fields that name a lawyer or a room. Names have to differ, since a pasted list goes by them.
import widgets/toasts

fn is_usable(name: Str, is_taken: Bool) -> Bool {
  if is_taken {
    toasts.show("There’s already one named {name.trim()}.", kind: :warning)
  }

  not name.is_blank() and not is_taken
}

pub view RenameField(name: Str, is_taken: fn(Str) -> Bool, on.rename: Text) {
  <input
    aria-label="Name of {name}"
    value={name}
    on.change={if is_usable(value, is_taken(value)) { on.rename(value.trim()) }}
  />
}

pub view AddForm(noun: Str, is_taken: fn(Str) -> Bool, on.add: Text) {
  var name = ""

  fn add() {
    if not is_usable(@name, is_taken(@name)) { return }
    on.add(@name.trim())
    @name = ""
  }

  <form class="field-row" on.submit={add()}>
    <input aria-label="New {noun}" placeholder="New {noun}’s name" value={edit @name}/>
    <button aria-label="Add {noun}" disabled={@name.is_blank()}>"Add"</button>
  </form>
}
