// The button that copies a link to carry the puzzle on elsewhere.
import browser
import icons { Icon }
import ./address { link_to }
import ./link { write_attempt }
import ./play

// The clipboard is behind a port of our own, so that a test can have it refuse.
pub port Copier {
  write(text: Str) within forever -> copied | refused
}

pub data BrowserCopier {}

pub BrowserCopier is Copier {
  fn write(self, text: Str) -> Copier.write {
    if await Clipboard.write(text) { :copied } else { :refused }
  }
}

// There's no link until a blank has been filled.
pub live link_query: Text? = if play.game.is_known == play.puzzle.is_given {
  none
} else {
  link_to(play.id, write_attempt(play.attempt, play.puzzle))
}

type Outcome = untried | copied | refused(address: Text)

// Key this by the link, so that it never shows an address that's out of date.
pub view CopyLink() {
  var outcome = Outcome.untried

  fn copy_link() {
    query = @link_query else return
    address = "{window.origin}{window.location.pathname}{query}"
    @outcome = :untried
    @outcome = if (await Copier.write(address)) is :copied { :copied } else { :refused(address) }
  }

  <div class="sharing">
    <button class="ghost small" disabled={@link_query is none} on.click={await copy_link()}>
      <Icon name={icons.link}/>"Copy link to continue"
    </button>
    <p role="status">
      if @outcome is :copied { "Link copied." }
    </p>
    if @outcome is :refused(address) { <ByHand address={address}/> }
  </div>
}

// The field takes the focus itself, since `autofocus` would leave it in the answer's field on a
// phone whose buttons don't take it.
view ByHand(address: Str) {
  // On a phone, the keypad would otherwise cover it.
  task come_into_view {
    await next_draw()
    Window.scroll_into_view("address")
  }

  <label>
    "Copy this address to continue"
    <textarea
      id="address"
      readonly
      value={address}
      on.mount={element.focus()}
      on.focus={document.active_element?.as<HTMLTextAreaElement>()?.select()}
    ></textarea>
  </label>
}
