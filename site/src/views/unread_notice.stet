import icons { Icon }
import ../library

pub view UnreadNotice() {
  if library.unread is some(text) {
    <div class="alert warning row" role="alert">
      <Icon name={icons.triangle_alert}/>
      <span>"Some saved work couldn't be read."</span>
      <button
        class="small end"
        on.click={Files.download(Files.from_bytes("Unread sheets.txt", "text/plain", text))}
      >
        "Download the unread text"
      </button>
      <button class="small ghost" on.click={library.dismiss_unread()}>"Dismiss"</button>
    </div>
  }
}
