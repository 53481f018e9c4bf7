// The buttons that pass a card on to a friend.
import icons { Icon }
import ../sharing

pub view ShareButtons(code: Str) {
  fn copy_link() {
    thanks = "The link is copied. It doesn’t give the answer away."
    sharing.to_clipboard(sharing.link("?card={code}"), thanks)
  }

  <div class="sharing">
    <button class="primary" on.click={copy_link()}>
      <Icon name={icons.link}/>"Copy a link for a friend"
    </button>
    <button on.click={Window.print()}><Icon name={icons.printer}/>"Print"</button>
  </div>
}
