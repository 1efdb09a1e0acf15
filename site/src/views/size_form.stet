import ../rules/geometry { Artwork, Side }

// Both sides are sent together, so that a plan never passes through a shape that nobody wanted.
pub view SizeForm(start: Artwork, button: Str, on.choose: Artwork) {
  var width: Side? = start.width
  var height: Side? = start.height

  <form
    class="fields"
    on.submit={on.choose(Artwork { width: @width else return, height: @height else return })}
  >
    <label>"Width (px)"<input inputmode="numeric" required value={edit @width}/></label>
    <label>"Height (px)"<input inputmode="numeric" required value={edit @height}/></label>
    <button>{button}</button>
  </form>
}
