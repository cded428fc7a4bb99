// Tells her of each stored deed that couldn't be read.
import icons { Icon }
import ../unread

pub view Notices() {
  <div>
    for text in unread.texts {
      <div class="notice alert warning" role="alert">
        <p>
          <strong>"A deed that this browser had stored couldn't be read. "</strong>
          "It isn't the one that's shown. Download its text before you close this, so that your work can be recovered."
        </p>
        <button on.click={unread.download(text)}>
          <Icon name={icons.download}/>"Download the stored text"
        </button>
        <button class="ghost icon" aria-label="Close the notice" on.click={unread.close(text)}>
          <Icon name={icons.x}/>
        </button>
      </div>
    }
  </div>
}
